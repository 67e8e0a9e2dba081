// Makes sure that a question is drawn before its answer is read. term_ui draws once for each read,
// so `w` and `f` that arrived together would save an amount that was never on the screen. Its
// option `leaves_type_ahead` would do this too, but makes a stray Ctrl-J accept a match.
//
// It also times the pauses, in which a frame has been drawn and no key is waiting. term_ui's timers
// won't do for that, since they start at the key, and so can run out during a slow save.
import colors
import screen_io { ScreenIo }
import tasks

// What has happened at the terminal, but hasn't been passed on.
pub type Backlog { breaks: Breaks, bytes: List<u8> = [], pause: Duration? = none }

pub shared port Unread = Backlog { is_empty, add, next_piece, add_pause, take_pause }

// A key that's already waiting is read within this time. With 0s, the read wouldn't be tried.
const time_to_poll = 1ms

pub fn Backlog.new(take breaks: Breaks) -> Backlog { Backlog { breaks } }

fn Backlog.add_pause(edit self, time: Duration) { @pause = (@pause else 0s) + time }

fn Backlog.take_pause(edit self) -> Duration? { @pause.take() }

fn Backlog.is_empty(self) -> Bool { @bytes.is_empty() }

fn Backlog.add(edit self, bytes: [u8]) { @bytes.extend(bytes) }

fn Backlog.next_piece(edit self) -> List<u8> {
  rest = @bytes.split_off(@breaks.piece_size(@bytes))
  replace(edit @bytes, rest)
}

// Keys that arrive together are split after each of `after`, and before each of `before`.
pub data Breaks { after: Text, before: Text }

// Esc and a letter stay together, as they mean Alt and that letter.
pub fn Breaks.piece_size(self, bytes: [u8]) -> Size {
  for at in 1..bytes.size {
    (previous, next) = (bytes[at - 1], bytes[at])
    if @after.bytes.has(previous) or (@before.bytes.has(next) and previous != 0x1b) { return at }
  }

  bytes.size
}

fn read_and_time(max_bytes: Size) -> ScreenIo.read {
  start = Clock.monotonic()
  waiting = tasks.limit_waits(time_to_poll, () => ScreenIo.read(max_bytes))
  if waiting is not :timed_out or tasks.is_canceled() { return waiting }

  answer = ScreenIo.read(max_bytes)
  Unread.add_pause(Clock.monotonic() - start)
  answer
}

pub data PacedInput {}

pub PacedInput is ScreenIo {
  fn read(self, max_bytes: Size) -> ScreenIo.read {
    if Unread.is_empty() {
      answer = read_and_time(max_bytes)
      :bytes(bytes) = answer else return answer
      Unread.add(bytes)
    }

    :bytes(Unread.next_piece())
  }

  fn size(self) -> (Int, Int) { ScreenIo.size() }
  fn palette(self) -> colors.ColorSupport { ScreenIo.palette() }
  fn is_full_screen(self) -> Bool { ScreenIo.is_full_screen() }
  fn hold(self) { ScreenIo.hold() }
  fn release(self) { ScreenIo.release() }
  fn draw(self, text: Str) -> ScreenIo.draw { ScreenIo.draw(text) }
  fn write(self, text: Str) { ScreenIo.write(text) }
  fn wait_for_resize(self) -> ScreenIo.wait_for_resize { ScreenIo.wait_for_resize() }
  fn suspend(self) -> ScreenIo.suspend { ScreenIo.suspend() }
}
