// What the bookkeeper has to be told of, however fast they type.

const time_to_read = 1s

pub type Mishap = lost_matches | failed_save | receipts_left_out

pub data Alert { mishap: Mishap, message: Text, time_in_sight: Duration = 0s }

pub fn Alert.is_read(self) -> Bool { @time_in_sight >= time_to_read }
