import ./samples { all_of, any_of, business, system }

test "services come after what they need, and restart times add up along the slowest chain" {
  catalog = Catalog.of([
    business("shop", 1, [all_of(["db"])]),
    system("db", 10, [any_of(1, ["disk-a", "disk-b"])]),
    system("disk-a", 5),
    system("disk-b", 20),
  ])
  expect catalog.services.map(service => service.name) == ["disk-a", "disk-b", "db", "shop"]
  expect catalog.recovery == [5, 20, 30, 31] and catalog.longest_recovery == 31
}

test "a group with no number needs all of its members" {
  catalog = Catalog.of([system("a"), system("b"), system("c", 0, [all_of(["a", "b"])])])
  expect catalog.services[2].needs == [Need { members: [0, 1], at_least: 2 }]
}

test "a member has to exist, and a service can't need itself" {
  expect Catalog.of([system("a", 0, [all_of(["b"])])]) fails :unknown_service("b")
  expect Catalog.of([system("a", 0, [all_of(["a"])])]) fails :cycle(["a"])
  expect Catalog.of([
    system("a", 0, [all_of(["b"])]),
    system("b", 0, [all_of(["a"])]),
  ]) fails :cycle(["a", "b"])
}

test "a group can't be empty, count one member twice or ask for the impossible" {
  text = each(
    `{"members":[]}`,
    `{"members":["a","a"],"at_least":1}`,
    `{"members":["a","A"]}`,
    `{"members":["a","b"],"at_least":0}`,
    `{"members":["a","b"],"at_least":3}`,
  )
  expect json.try_decode<Group>(text) is none
}
