import random
import time { Timestamp }
import ./model
import ./samples { period }

fn minute_of(time: Str) -> Int { Timestamp.parse("2040-{time}:00Z").to_parts().0 / 60 }

fn first_start(hours: Hours, start: Int, length: Int, days: Int = 366) -> Int? {
  var zones = Zones()
  zones.timetable(hours).first_start(Span { start, end: start + length }, start + days * 24 * 60)
}

test "a period runs past midnight, and excludes its end" {
  hours = Hours { zone: "UTC", weekly: [period(:sun, "22:00", "02:00")] }
  expect first_start(hours, minute_of("03-05T01:00"), 60) == minute_of("03-05T01:00")
  expect first_start(hours, minute_of("03-05T01:01"), 60) == minute_of("03-11T22:00")
  expect first_start(hours, minute_of("03-04T22:00"), 241) is none
}

test "a period is skipped when the clocks go forward, and comes twice when they go back" {
  hours = Hours { zone: "Europe/London", weekly: [period(:sun, "01:00", "01:30")] }
  expect first_start(hours, minute_of("03-25T00:00"), 1) == minute_of("04-01T00:00")
  expect first_start(hours, minute_of("10-28T00:00"), 30) == minute_of("10-28T00:00")
  expect first_start(hours, minute_of("10-28T00:01"), 30) == minute_of("10-28T01:00")
  expect first_start(hours, minute_of("10-28T00:00"), 31) is none
}

test "seven whole days allow any length, and a gap that the clocks skip allows two weeks" {
  days = Day.all.map(day => period(day, "01:30", "01:30"))
  expect first_start(Hours { zone: "Europe/London", weekly: days }, 0, 1 << 40) == 0

  with_gap = Hours {
    zone: "Europe/London",
    weekly: days[..5] + [period(:sat, "01:30", "01:29"), days[6]],
  }

  expect first_start(with_gap, minute_of("01-01T00:00"), 13 * 24 * 60) == minute_of("03-18T01:30")
}

// Lord Howe moves its clocks by half an hour, and Santiago does so at midnight.
const odd_zones: List<ZoneName> = [
  "Europe/London", "Australia/Lord_Howe", "America/Santiago", "Pacific/Chatham", "Asia/Kathmandu",
]

test "around a change of the clocks, the first start is the one that reading them finds" (
  seed: u64,
) {
  var rng = random.new(seed)
  weekly = List.filled_by(1 + rng.below(20), _ => Period {
    day: Day.all[rng.below(7)],
    from: TimeOfDay { minute: (23 * 60 + 15 * rng.below(20)) % minutes_per_day },
    until: TimeOfDay { minute: (23 * 60 + 15 * rng.below(20)) % minutes_per_day },
  })

  hours = Hours { zone: odd_zones[rng.below(odd_zones.size)], weekly }
  clocks = model.clocks_of(hours)
  some_time = Moment.from_seconds(1_800_000_000 + rng.below(30_000_000_000))
  start = (clocks.next_change(some_time) else some_time).seconds() / 60 - rng.below(300)
  within = List.filled_by(10 * minutes_per_day, at => model.is_within(hours, clocks, start + at))
  for length in [1, 30, 61, 200, 1500] {
    var expected: Int? = none, run = 0
    for at in 0..minutes_per_week + length {
      run = if within[at] { run + 1 } else { 0 }
      if run == length and expected is none { expected = start + at + 1 - length }
    }

    expect first_start(hours, start, length, days: 7) == expected
  }
}
