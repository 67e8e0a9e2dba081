// The model of the work file, and the harm that can be done to the real one.
import io
import ../book { Match }
import ../helpers

pub type Condition = sound | missing | damaged | unreadable

// `matches` is what was last saved. While the file isn't sound, `backup` has its bytes.
pub data Work {
  condition: Condition = :missing,
  matches: Map<Text, Match> = Map(),
  backup: List<u8>? = none,
}

pub fn Work.is_spoiled(self) -> Bool { @condition is :damaged | :unreadable }

pub fn Work.become(edit self, condition: Condition) {
  if @condition is :sound { @backup = io.read("work") }
  io.remove("work")
  @condition = condition
  match (condition, @backup) {
    (:sound, some(bytes)) => io.save("work", bytes)
    (:sound, none) | (:missing, _) => @condition = :missing
    (:damaged, _) => io.save("work", "oops")
    (:unreadable, _) => io.make_folders("work")
  }
}

pub fn Work.check(self) {
  match @condition {
    :sound => expect helpers.load("work")?.matches == @matches
    :missing => expect not io.exists("work")
    :damaged => expect io.read_text("work") == "oops"
    :unreadable => expect io.list_names("work").is_empty()
  }
}
