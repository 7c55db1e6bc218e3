// The hours in which work on a service is allowed.
import json { Json }
import tzdata

// ## What an owner records

pub type Day = mon | tue | wed | thu | fri | sat | sun

const minutes_per_day = 24 * 60

type MinuteOfDay = Int where 0 <= it < minutes_per_day

pub data TimeOfDay { minute: MinuteOfDay }

pub TimeOfDay is Shown {
  fn text(self) -> Text { "{(@minute / 60).zero_pad(2)}:{(@minute % 60).zero_pad(2)}" }
}

pub TimeOfDay is FromText {
  misfit = "must be a time from 00:00 to 23:59"

  fn read(text: Str) -> TimeOfDay? {
    if text.size != 5 or text[2] != ':' { return none }
    (hour, minute) = (try text.bytes[..2].to_u64(), try text.bytes[3..].to_u64())
    if hour < 24 and minute < 60 { TimeOfDay { minute: Int(hour * 60 + minute) } } else { none }
  }
}

// `until` is excluded, and falls on the next day unless it's later than `from`.
pub data Period { day: Day, from: TimeOfDay, until: TimeOfDay }

pub type ZoneName = Text where tzdata.tzif(it) is not none, "must be an IANA time zone"
pub type Periods = List<Period> where 1 <= it.size <= 50, "must have 1 to 50 periods"

pub data Hours { zone: ZoneName, weekly: Periods }
pub Hours is Json
