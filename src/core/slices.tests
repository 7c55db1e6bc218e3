import ./model { Estate, work }
import ./samples
import ./spans { includes }

test "downtime agrees with the simulation, however thin the slices are" (estate: Estate) {
  catalog = Catalog.of(estate.definitions())
  jobs = estate.plan().map(each => each.job(catalog))
  history = model.run(estate.definitions(), estate.plan())
  for most_spans in [0, 7, 14, 1000] {
    down = protected_downtimes(catalog, jobs, Span { start: 3, end: 36 }, most_spans)
    for at, service in catalog.services {
      for minute in 3..36 {
        expect includes(down[at], minute)
          == (service.protected and history[minute].has(service.name))
      }
    }
  }
}

test "a slice has fewer jobs if they reach more services, and more if they may still be restarting" {
  catalog = Catalog.of(samples.shop())
  (service, gap, starts) = each(("web-1", 100, 4), ("switch", 100, 3), ("switch", 3, 6))
  jobs = List.filled_by(20, id => work(id, service, gap * id, gap * id + 1).job(catalog))
  period = Span { start: 0, end: 5000 }
  slices = Slices.of(catalog, jobs.reversed(), protected_scope(catalog), period, most_spans: 6)
  expect slices.starting_at(catalog, 10 * gap).end == (11 + starts) * gap
  expect slices.starting_at(catalog, each(17, 19) * gap).end == 5000
}
