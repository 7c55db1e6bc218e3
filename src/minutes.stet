// Converts between the API's timestamps and core/'s whole minutes since 1970.
import time { Timestamp }

// The years stop well short of 9999, so that a later slot can always be written too.
pub type WholeMinute = Timestamp
  where is_whole_minute(it), "must be a whole minute in the years 1970 to 2999"

const year_3000 = 32_503_680_000

fn is_whole_minute(timestamp: Timestamp) -> Bool {
  (seconds, nanoseconds) = timestamp.to_parts()
  0 <= seconds < year_3000 and seconds % 60 == 0 and nanoseconds == 0
}

// Returns the minute that this time falls in.
pub fn of(timestamp: Timestamp) -> Int {
  claim never panics
  claim result * 60 <= timestamp.to_parts().0 < result * 60 + 60

  timestamp.to_parts().0.floor_div(60)
}

pub fn now() -> Int {
  claim last Clock.now returned time
    and result == max(first_minute, min(time.ms().floor_div(60_000), last_minute))

  of(Timestamp.of(Clock.now()))
}

// A Timestamp has the years 0 to 9999.
pub const first_minute = -1_036_120_320
pub const last_minute = 4_223_371_679

pub spec fn is_time_of(time: Timestamp, minute: Int) -> Bool {
  of(time) == max(first_minute, min(minute, last_minute))
}

// Returns the start of this minute, or the nearest time that can be written.
pub fn timestamp(minute: Int) -> Timestamp {
  claim if first_minute <= minute <= last_minute { result.to_parts() == (minute * 60, 0) }
  claim is_time_of(result, minute)

  Timestamp.of(Moment.from_seconds(minute * 60))
}
