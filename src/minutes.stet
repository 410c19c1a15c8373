// Time as the forecast counts it, in whole minutes since 1970.
import time { Timestamp }

pub type Minute = Int

pub const per_hour = 60
pub const per_day = 24 * per_hour

pub fn floor(moment: Moment) -> Minute { moment.micros().floor_div(60_000_000) }
pub fn ceil(moment: Moment) -> Minute { moment.micros().ceil_div(60_000_000) }
pub fn timestamp(minute: Minute) -> Timestamp { Timestamp.of(Moment.from_seconds(minute * 60)) }

// In UTC.
pub fn hour_of_day(minute: Minute) -> Int { minute.floor_mod(per_day) / per_hour }
pub fn next_hour(minute: Minute) -> Minute { minute - minute.floor_mod(per_hour) + per_hour }

expect floor(Moment.from_seconds(119)) == 1 and ceil(Moment.from_seconds(61)) == 2
expect ceil(Moment.from_seconds(60)) == 1
expect "{timestamp(61)}" == "1970-01-01T01:01:00Z"
expect hour_of_day(per_day + 119) == 1 and next_hour(60) == 120
