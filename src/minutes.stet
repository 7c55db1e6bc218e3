// Converts between the API's timestamps and core/'s whole minutes since 1970.
import time { Timestamp }

// The years stop well short of 9999, so that a later slot can always be written too.
pub type WholeMinute = Timestamp
  where is_whole_minute(it), "must be a whole minute in the years 1970 to 2999"

const year_3000 = 32_503_680_000

fn is_whole_minute(timestamp: Timestamp) -> Bool {
  (seconds, nanoseconds) = timestamp.to_parts()
  0 <= seconds < year_3000 and seconds % 60 == 0 and nanoseconds == 0
}

// Returns the minute that this time falls in.
pub fn of(timestamp: Timestamp) -> Int { timestamp.to_parts().0.floor_div(60) }

pub fn now() -> Int { of(Timestamp.of(Clock.now())) }

pub fn timestamp(minute: Int) -> Timestamp { Timestamp.of(Moment.from_seconds(minute * 60)) }
