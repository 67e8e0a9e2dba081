// What the bookkeeper has to be told of, however fast they type. Unlike a notice, an alert outlasts
// any key that comes before it could be read.

const time_to_read = 1s

pub type Mishap = lost_matches | failed_save | receipts_left_out

data Alert { mishap: Mishap, message: Text, time_in_sight: Duration = 0s }

fn Alert.is_read(self) -> Bool { @time_in_sight >= time_to_read }

// The oldest comes first.
pub type Alerts { list: List<Alert> = [] }

pub fn Alerts.new() -> Alerts { Alerts {} }

pub fn Alerts.count(self) -> Size { @list.size }

pub fn Alerts.messages(self) -> List<Text> { @list.map(alert => alert.message) }

pub fn Alerts.unread_messages(self) -> List<Text> {
  @list.filter(alert => not alert.is_read()).map(alert => alert.message)
}

pub fn Alerts.has_unread(self, mishap: Mishap) -> Bool {
  @list.any(alert => alert.mishap == mishap and not alert.is_read())
}

// A save that keeps failing is told of once, so that it can't crowd out the verdict.
pub fn Alerts.raise(edit self, mishap: Mishap, message: Str) {
  claim @has_unread(mishap)
  claim mishap is :failed_save or @count() == (old self).count() + 1

  if mishap is :failed_save {
    @list.retain(alert => alert.mishap != mishap or alert.message != message)
  }

  @list.push(Alert { mishap, message })
}

// Time behind a dialog doesn't count as time in sight, and starts the reading again.
pub fn Alerts.note_pause(edit self, time: Duration, is_behind_dialog: Bool) {
  if is_behind_dialog { return @restart_reading() }
  for edit alert in @list { alert.time_in_sight += time }
}

// An alert that has been read stays read.
pub fn Alerts.restart_reading(edit self) {
  for edit alert in @list {
    if not alert.is_read() { alert.time_in_sight = 0s }
  }
}

pub fn Alerts.drop_those_read(edit self) { @list.retain(alert => not alert.is_read()) }
