// Makes sure that a question is drawn before its answer is read. term_ui draws once for each read,
// so `w` and `f` that arrived together would save an amount that was never on the screen.
//
// Its option `leaves_type_ahead` would do this too, but makes a stray Ctrl-J accept a match.
import colors
import screen_io { ScreenIo }

// What has come from the terminal, but hasn't been passed on.
pub type Backlog { bytes: List<u8> = [] }

pub shared port Unread = Backlog { is_empty, add, next_piece }

pub fn Backlog.new() -> Backlog { Backlog {} }

fn Backlog.is_empty(self) -> Bool { @bytes.is_empty() }

fn Backlog.add(edit self, bytes: [u8]) { @bytes.extend(bytes) }

fn Backlog.next_piece(edit self) -> List<u8> {
  rest = @bytes.split_off(piece_size(@bytes))
  replace(edit @bytes, rest)
}

// A piece ends after `w`, and before `y`, since the arrows can change what `p` offers. Esc and `y`
// stay together, as they mean Alt-Y.
fn piece_size(bytes: [u8]) -> Size {
  for at in 1..bytes.size {
    if bytes[at - 1] == 'w' or (bytes[at] == 'y' and bytes[at - 1] != 0x1b) { return at }
  }

  bytes.size
}

expect ["", "wf", "c wf", "py", "yy", "\x1b[B\x1by"].map(keys => piece_size(keys))
  == [0, 1, 3, 1, 1, 5]

pub data PacedInput {}

pub PacedInput is ScreenIo {
  fn read(self, max_bytes: Size) -> ScreenIo.read {
    if Unread.is_empty() {
      answer = ScreenIo.read(max_bytes)
      :bytes(bytes) = answer else return answer
      Unread.add(bytes)
    }

    :bytes(Unread.next_piece())
  }

  fn size(self) -> (Int, Int) { ScreenIo.size() }
  fn palette(self) -> colors.ColorSupport { ScreenIo.palette() }
  fn is_full_screen(self) -> Bool { ScreenIo.is_full_screen() }
  fn hold(self) { ScreenIo.hold() }
  fn release(self) { ScreenIo.release() }
  fn draw(self, text: Str) -> ScreenIo.draw { ScreenIo.draw(text) }
  fn write(self, text: Str) { ScreenIo.write(text) }
  fn wait_for_resize(self) -> ScreenIo.wait_for_resize { ScreenIo.wait_for_resize() }
  fn suspend(self) -> ScreenIo.suspend { ScreenIo.suspend() }
}
