import ./catalog { Definition }
import ./model { Work, work }
import ./samples { all_of, any_of, business, system }
import ./scopes { support_of }

fn blamed(plan: [Work], minute: Int, estate: List<Definition> = samples.shop()) -> List<Int> {
  catalog = Catalog.of(estate)
  shop = catalog.position("shop") else panic("no shop")
  jobs = plan.map(each => each.job(catalog))
  (culprits, _) = responsible_jobs(catalog, jobs, support_of(catalog, shop), shop, minute)
  culprits.map(job => job.id).sorted()
}

test "a job that has ended is blamed while the layers above it restart" {
  expect blamed([work(1, "switch", 0, 60), work(2, "web-2", 0, 9), work(3, "web-1", 74, 90)], 74)
    == [1, 3]
}

test "a job that makes no difference isn't blamed" {
  plan = [work(1, "web-3", 0, 60), work(2, "web-1", 0, 60), work(3, "switch", 0, 60)]
  expect blamed(plan, 0) == [2, 3]
}

test "a job can be responsible by itself" {
  both = Work { id: 2, services: ["web-1", "web-2"], start: 0, end: 1 }
  expect blamed([work(1, "web-1", 0, 60), both], 0) == [2]
}

test "of several combinations, the one that lasts longest is blamed" {
  plan = [work(1, "web-1", 0, 60), work(2, "web-2", 0, 50), work(3, "web-3", 0, 10)]
  expect blamed(plan, 0) == [1, 2]
}

test "a job that would be enough if they all ran at once isn't blamed when it's over" {
  estate = [
    system("a"),
    system("b"),
    system("c"),
    system("slow", 60, [any_of(1, ["a", "c"])]),
    business("shop", 0, [all_of(["a", "b", "slow"])]),
  ]
  expect blamed([work(1, "a", 0, 10), work(2, "b", 20, 30)], 20, estate) == [2]
}
