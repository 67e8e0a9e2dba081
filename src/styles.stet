// What each color means. The words on the screen always say the same, for terminals without color.
import extra/tui { Style }

pub const plain = Style {}
pub const heading = Style { bold: true }
pub const faded = Style { dim: true }
pub const ticked = Style { color: :cyan, bold: true }
pub const good = Style { color: :green, bold: true }
pub const caution = Style { color: :yellow, bold: true }
pub const bad = Style { color: :red, bold: true }
