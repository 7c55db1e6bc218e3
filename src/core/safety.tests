import ./model { Estate }

test "an outage is found just when the simulation has one, however thin the slices are" (
  estate: Estate,
) {
  catalog = Catalog.of(estate.definitions())
  jobs = estate.plan().map(each => each.job(catalog))
  for most_spans in [0, 7, 14, 1000] {
    for from in [0, 10, 30] {
      outage = find_outage(catalog, jobs, protected_scope(catalog), from, most_spans)
      expect (outage is none) == model.is_harmless(estate.definitions(), estate.plan(), from)
    }
  }
}
