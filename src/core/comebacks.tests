import ./model { Estate, Work, work }
import ./samples

fn back(service: Str, plan: [Work], from: Int) -> Int {
  catalog = Catalog.of(samples.shop())
  found = comebacks(catalog, plan.map(each => each.job(catalog)), from)
  found[catalog.position(service) else panic("no such service")]
}

test "a service is back once every layer has restarted, or at once if it's up" {
  plan = [work(1, "switch", 10, 60)]
  expect back("web-3", plan, 9) == 9
  expect back("web-3", plan, each(10, 74, 75)) == 75
  expect back("web-1", plan, 10) == 10
}

test "work that follows with no gap puts a comeback off, however far away it is" {
  far = 1 << 40
  expect back("web-3", [work(1, "switch", 0, far), work(2, "web-3", far + 15, far + 20)], 0)
    == far + 25
  expect back("web-3", [work(1, "switch", 0, far), work(2, "web-3", far + 16, far + 20)], 0)
    == far + 15
}

type From = Int where 0 <= it <= 50

test "every service's comeback agrees with the simulation" (estate: Estate, from: From) {
  catalog = Catalog.of(estate.definitions())
  history = model.run(estate.definitions(), estate.plan())
  for most_spans in [0, 7, spans_per_slice] {
    expect comebacks(catalog, estate.plan().map(each => each.job(catalog)), from, most_spans)
      == catalog.services.map(service => model.back_at(history, service.name, from))
  }
}
