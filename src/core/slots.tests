import ./catalog { Definition }
import ./hours { Hours, Zones }
import ./model { Estate, Work, work }
import ./samples { any_of, business, period, shop, system }

fn slot(
  definitions: [Definition],
  approved: [Work],
  wanted: Work,
  limits: Limits = Limits {},
) -> Int? {
  catalog = Catalog.of(definitions)
  next_safe_slot(
    catalog,
    approved.map(each => each.job(catalog)),
    wanted.job(catalog),
    limits,
  )?.start
}

test "a safe job stays where it is, and a clashing one waits for every restart" {
  expect slot(shop(), [work(1, "switch", 0, 60)], work(2, "web-3", 30, 90)) == 30
  expect slot(shop(), [work(1, "switch", 0, 60)], work(2, "web-1", 30, 90)) == 75
}

test "a gap has to fit the job and its own restart" {
  approved = [work(1, "web-1", 0, 60), work(2, "web-1", 100, 160)]
  expect slot(shop(), approved, work(3, "web-2", 0, 30)) == 65
  expect slot(shop(), approved, work(3, "web-2", 0, 31)) == 165
}

// Minute 0 is on a Thursday.
test "a slot gets past clashes, freezes and closed hours in turn, up to its last start" {
  var zones = Zones()
  weekly = [period(:thu, "00:00", "01:30"), period(:thu, "03:00", "09:00")]
  limits = Limits {
    timetables: [zones.timetable(Hours { zone: "UTC", weekly })],
    frozen: [Span { start: 330, end: 400 }, Span { start: 170, end: 200 }],
  }

  approved = [work(1, "web-1", 0, 60), work(2, "web-1", 220, 300)]
  wanted = work(3, "web-2", 0, 30)
  expect slot(shop(), approved, wanted, Limits { ..limits, last_start: 400 }) == 400
  expect slot(shop(), approved, wanted, Limits { ..limits, last_start: 399 }) is none
}

test "a job that causes an outage by itself has no slot" {
  expect slot(shop(), [work(1, "web-1", 0, 60)], work(2, "shop", 0, 30)) is none
}

test "a slot keeps a minute clear of a saved clash, after the slowest restarts" {
  estate = shop() + [system("lab")]
  clashing = [work(1, "web-1", 100, 160), work(2, "web-2", 100, 160)]
  expect slot(estate, clashing, work(3, "lab", 0, 84)) == 0
  expect slot(estate, clashing, work(3, "lab", 0, 85)) == 165
}

test "a long wait isn't searched minute by minute" {
  expect slot(shop(), [work(1, "web-1", 0, 1 << 40)], work(2, "web-2", 0, 1)) == (1 << 40) + 5
}

test "a job can clash as a whole though none of its minutes would alone" {
  estate = [
    system("a"),
    system("b"),
    system("c"),
    system("slow", 60, [any_of(1, ["a", "b"])]),
    system("quick", 0, [any_of(1, ["a", "c"])]),
    business("shop", 0, [any_of(1, ["slow", "quick"])]),
  ]
  approved = [work(1, "b", 0, 10), work(2, "c", 30, 40)]
  for minute in 5..35 {
    expect slot(estate, approved, work(3, "a", minute, minute + 1)) == minute
  }

  expect slot(estate, approved, work(3, "a", 5, 35)) == 10
}

test "the slot is the first that the simulation finds safe" (estate: Estate) {
  definitions = estate.definitions()
  var approved = List<Work>()
  for wanted in estate.plan() {
    expected = model.first_safe_start(definitions, approved, wanted)
    expect slot(definitions, approved, wanted) == expected
    if expected == wanted.start { approved.push(wanted) }
  }
}
