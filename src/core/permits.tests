import ./catalog { Definition }
import ./hours { Day }
import ./samples { period, shop, system }

fn ban(id: Int, services: List<Text>?) -> Ban {
  Ban { id, services, span: Span { start: 60, end: 120 } }
}

test "a freeze covers what its services need, through every layer, and not what needs them" {
  bans = [ban(4, none), ban(3, ["shop"]), ban(2, ["web-1", "deleted"]), ban(1, ["switch"])]
  permits = Permits.of(Catalog.of(shop()), bans)
  during = Span { start: 119, end: 200 }
  expect permits.broken_bans(["switch"], during) == [1, 3, 4]
  expect permits.broken_bans(["web-3"], during) == [3, 4]
  expect permits.broken_bans(["web-2", "web-1"], during) == [2, 3, 4]
  expect permits.broken_bans(["deleted"], during) == [2, 4]
}

test "work may end as a freeze starts, however long its restart takes, or start as it ends" {
  permits = Permits.of(Catalog.of(shop()), [ban(1, none)])
  allowed =
    [0, 1, 119, 120].map(start => permits.allow(["switch"], Span { start, end: start + 60 }))
  expect allowed == [true, false, false, true]
}

// Minute 0 is on a Thursday.
test "only the hours of the services that are named count" {
  hours = Hours { zone: "UTC", weekly: [period(:thu, "00:00", "01:00")] }
  estate = shop().map(service => Definition { ..service, hours }) + [system("printer")]
  permits = Permits.of(Catalog.of(estate), [])
  expect permits.allow(["web-3", "switch"], Span { start: 0, end: 60 })
  expect permits.outside_hours(["web-3", "printer", "web-1"], Span { start: 0, end: 61 })
    == ["web-1", "web-3"]
}

test "only where hours apply, a slot has to start within 366 days" {
  hours = Hours { zone: "UTC", weekly: Day.all.map(day => period(day, "00:00", "00:00")) }
  catalog = Catalog.of([Definition { ..system("db"), hours }, system("printer")])
  wanted = Span { start: 0, end: 60 }
  for end in [527_040, 527_041] {
    permits = Permits.of(catalog, [Ban { id: 1, services: none, span: Span { start: 0, end } }])
    expect permits.limits(["printer"], 0).first_fit(wanted)?.start == end
    expect (permits.limits(["printer", "db"], 0).first_fit(wanted) is none) == (end > 527_040)
  }
}
