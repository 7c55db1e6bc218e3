import ./model { Estate, Work, work }
import ./samples
import ./scopes { protected_scope }

fn shop_downtime(plan: [Work]) -> List<(Int, Int)> {
  catalog = Catalog.of(samples.shop())
  down = downtimes(catalog, plan.map(each => each.job(catalog)), protected_scope(catalog))
  down[catalog.position("shop") else panic("no shop")].map(span => (span.start, span.end))
}

test "two of three will do, so only the overlap of two jobs is an outage" {
  expect shop_downtime([work(1, "web-1", 0, 60)]) == []
  expect shop_downtime([work(1, "web-1", 0, 60), work(2, "web-2", 30, 90)]) == [(30, 65)]
}

test "a member isn't a spare until it has restarted" {
  expect shop_downtime([work(1, "web-1", 0, 60), work(2, "web-2", 64, 90)]) == [(64, 65)]
  expect shop_downtime([work(1, "web-1", 0, 60), work(2, "web-2", 65, 90)]) == []
}

test "a member whose dependency has failed isn't a spare until both have restarted" {
  expect shop_downtime([work(1, "switch", 0, 60), work(2, "web-1", 50, 90)]) == [(50, 75)]
}

test "two jobs on one member don't count as two members" {
  expect shop_downtime([work(1, "web-3", 0, 60), work(2, "web-3", 0, 60), work(3, "switch", 0, 60)])
    == []
}

test "every service's downtime agrees with the simulation" (estate: Estate) {
  catalog = Catalog.of(estate.definitions())
  jobs = estate.plan().map(each => each.job(catalog))
  down = downtimes(catalog, jobs, List.filled(catalog.services.size, true))
  for minute, expected in model.run(estate.definitions(), estate.plan()) {
    for at, service in catalog.services {
      expect down[at].count(span => span.start <= minute < span.end)
        == Int(expected.has(service.name))
    }
  }
}
