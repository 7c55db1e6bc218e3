import ./model { Estate, work }
import ./samples

test "overlapping clashes are counted once, and each stretch has its own culprits" {
  catalog = Catalog.of(samples.shop())
  plan = [work(1, "web-1", 0, 100), work(2, "web-2", 10, 45), work(3, "web-3", 30, 65)]
  [risk] = risks_in(catalog, plan.map(each => each.job(catalog)), Span { start: 0, end: 200 })
    else panic("only the shop is protected")

  expect risk.minutes == 60
  expect risk.outages.map(outage => (outage.span.start, outage.span.end)) == [(10, 50), (50, 70)]
  expect risk.outages.map(outage => outage.culprits.map(job => job.id).sorted()) == [[1, 2], [1, 3]]
}

test "the outages in a period agree with the simulation" (estate: Estate) {
  catalog = Catalog.of(estate.definitions())
  risks =
    risks_in(catalog, estate.plan().map(each => each.job(catalog)), Span { start: 3, end: 35 })
  outages = risks.flat_map(risk => risk.outages.map(outage => (risk.service, outage.span)))
  for minute, down in model.run(estate.definitions(), estate.plan()) {
    for at, service in catalog.services {
      listed = outages.count(((which, span)) => which == at and span.start <= minute < span.end)
      expect listed == Int(service.protected and 3 <= minute < 35 and down.has(service.name))
    }
  }
}
