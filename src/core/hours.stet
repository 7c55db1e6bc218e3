// The hours in which work on a service is allowed.
import json { Json }
import tzdata
import zone { Zone }
import ./spans { Span }

// ## What an owner records

pub type Day = mon | tue | wed | thu | fri | sat | sun

const minutes_per_day = 24 * 60
const minutes_per_week = 7 * minutes_per_day

type MinuteOfDay = Int where 0 <= it < minutes_per_day

pub data TimeOfDay { minute: MinuteOfDay }

pub TimeOfDay is Shown {
  fn text(self) -> Text { "{(@minute / 60).zero_pad(2)}:{(@minute % 60).zero_pad(2)}" }
}

pub TimeOfDay is FromText {
  misfit = "must be a time from 00:00 to 23:59"

  fn read(text: Str) -> TimeOfDay? {
    if text.size != 5 or text[2] != ':' { return none }
    (hour, minute) = (try text.bytes[..2].to_u64(), try text.bytes[3..].to_u64())
    if hour < 24 and minute < 60 { TimeOfDay { minute: Int(hour * 60 + minute) } } else { none }
  }
}

// `until` is excluded, and falls on the next day unless it's later than `from`.
pub data Period { day: Day, from: TimeOfDay, until: TimeOfDay }

pub type ZoneName = Text where tzdata.tzif(it) is not none, "must be an IANA time zone"
pub type Periods = List<Period> where 1 <= it.size <= 50, "must have 1 to 50 periods"

pub data Hours { zone: ZoneName, weekly: Periods }
pub Hours is Json

// ## What they mean
// A reading is what a local clock shows, counted in minutes from when it showed the start of 1970.

const first_day = Day.thu

pub spec fn Hours.allow(self, span: Span) -> Bool {
  every minute: Int {
    if span.start <= minute < span.end { @include(minute) }
  }
}

spec fn Hours.include(self, minute: Int) -> Bool {
  tzdata.load(@zone) is some(clocks) and is_open(@weekly, reading_at(clocks, minute))
}

spec fn is_open(weekly: [Period], reading: Int) -> Bool {
  any period in weekly { period.includes(reading.floor_mod(minutes_per_week)) }
}

spec fn Period.includes(self, reading: Int) -> Bool {
  day = (Int(first_day) + reading.floor_div(minutes_per_day)).floor_mod(7)
  time = reading.floor_mod(minutes_per_day)
  if @from.minute < @until.minute {
    return day == Int(@day) and @from.minute <= time < @until.minute
  }

  (day == Int(@day) and @from.minute <= time)
    or (day == (Int(@day) + 1) % 7 and time < @until.minute)
}

// A Moment reaches this many minutes from 1970, which is well past any time that can be saved.
const farthest = 9_000_000_000

spec fn reading_at(clocks: Zone, minute: Int) -> Int {
  moment = Moment.from_seconds(60 * max(-farthest, min(minute, farthest)))
  minute + clocks.offset_at(moment).seconds.floor_div(60)
}

// ## Finding a time

pub type Timetable { pub readonly hours: Hours, clocks: Frozen<Zone> }
  claim tzdata.load(@hours.zone) is some(loaded) and identical(loaded, @clocks)

// Reads each zone once, however many services are in it.
pub type Zones { known: Map<Text, Frozen<Zone>> = Map() }
  claim every name, clocks in @known {
    tzdata.load(name) is some(loaded) and identical(loaded, clocks)
  }

pub fn Zones.new() -> Zones { Zones {} }

pub fn Zones.timetable(edit self, hours: Hours) -> Timetable {
  claim result.hours == hours

  if @known.get(hours.zone) is some(known) { return Timetable { hours, clocks: known } }
  clocks = Frozen.of(tzdata.load(hours.zone) else panic("a ZoneName is in the database"))
  @known[hours.zone] = clocks
  Timetable { hours, clocks }
}

pub fn Timetable.allows(self, span: Span) -> Bool {
  claim result == @hours.allow(span)

  @first_start(span, span.start) is not none
}

// Returns the first start, from the span's own up to `last_start`, that has all of it within hours.
pub fn Timetable.first_start(self, span: Span, last_start: Int) -> Int? {
  claim if result is some(start) { span.start <= start <= last_start }
  claim every later: Span {
    if later.end - later.start == span.end - span.start
        and span.start <= later.start <= (result else last_start) {
      @hours.allow(later) == (result == later.start)
    }
  }

  // A window may last for centuries, and any other hours close within weeks.
  if span.minutes() > minutes_per_week and span.start <= last_start and @never_closes() {
    return span.start
  }

  var start = span.start, open_until = span.start
  while start <= last_start {
    invariant span.start <= start <= open_until
    invariant every minute: Int {
      if start <= minute < open_until { @hours.include(minute) }
    }

    invariant every later: Span {
      if later.end - later.start == span.end - span.start and span.start <= later.start < start {
        not @hours.allow(later)
      }
    }

    if open_until - start >= span.minutes() { return start }
    next = @stretch_from(open_until)
    if not next.is_open {
      prove every later: Span {
        if later.end - later.start == span.end - span.start and start <= later.start < next.end {
          not @hours.allow(later)
        }
      } by {
        prove not @hours.include(max(later.start, open_until))
      }

      start = next.end
    }

    open_until = next.end
  }

  none
}

// Minutes that are all within hours, or all outside them.
data Stretch { is_open: Bool, end: Int }

fn Timetable.stretch_from(self, start: Int) -> Stretch {
  require -farthest <= start <= farthest
  claim result.end > start and every minute: Int {
    if start <= minute < result.end { @hours.include(minute) == result.is_open }
  }

  moment = Moment.from_seconds(60 * start)
  offset = @clocks.offset_at(moment).seconds.floor_div(60)
  var stretch = local_stretch(@hours.weekly, start + offset)
  stretch.end -= offset
  if @clocks.next_change(moment) is some(change) {
    stretch.end = min(stretch.end, change.micros().ceil_div(60_000_000))
  }

  stretch
}

// This goes by readings.
fn local_stretch(weekly: [Period], start: Int) -> Stretch {
  claim result.end > start and every reading: Int {
    if start <= reading < result.end { is_open(weekly, reading) == result.is_open }
  }

  var opens = start + minutes_per_week
  for period in weekly {
    next = period.next_from(start)
    if next.start <= start { return Stretch { is_open: true, end: next.end } }
    opens = min(opens, next.start)
  }

  Stretch { is_open: false, end: opens }
}

// Returns the readings of the first occurrence that isn't over at this one.
fn Period.next_from(self, now: Int) -> Span {
  claim result.end > now and every reading: Int {
    if now <= reading < result.end {
      @includes(reading.floor_mod(minutes_per_week)) == (reading >= result.start)
    }
  }

  length = @until.minute
    - @from.minute
    + if @from.minute < @until.minute { 0 } else { minutes_per_day }
  first = (Int(@day) - Int(first_day)) * minutes_per_day + @from.minute
  start = first + ((now - first - length).floor_div(minutes_per_week) + 1) * minutes_per_week
  Span { start, end: start + length }
}

fn Timetable.never_closes(self) -> Bool {
  claim if result {
    every span: Span { @hours.allow(span) }
  }

  var open_until = 0
  while open_until < minutes_per_week {
    invariant every reading in 0..open_until { is_open(@hours.weekly, reading) }

    next = local_stretch(@hours.weekly, open_until)
    if not next.is_open { return false }
    open_until = next.end
  }

  prove every minute: Int { @hours.include(minute) } by {
    prove is_open(@hours.weekly, reading_at(@clocks, minute).floor_mod(minutes_per_week))
  }

  true
}
