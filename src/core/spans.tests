fn span(start: Int, end: Int) -> Span { Span { start, end } }

expect covered_by_at_least(1, []) == []
expect covered_by_at_least(2, [span(0, 60)]) == []

test "overlapping and touching spans are joined" {
  expect covered_by_at_least(1, [span(30, 90), span(0, 60), span(40, 50)]) == [span(0, 90)]
  expect covered_by_at_least(1, [span(0, 5), span(5, 9), span(10, 11)])
    == [span(0, 9), span(10, 11)]
}

test "spans that only touch don't overlap" {
  expect covered_by_at_least(2, [span(0, 60), span(60, 90)]) == []
  expect covered_by_at_least(2, [span(0, 61), span(60, 90)]) == [span(60, 61)]
}

type Small = Int where 1 <= it <= 12

test "the total agrees with counting minute by minute" (pairs: List<(Small, Small)>, count: Small) {
  spans = pairs.map(((start, length)) => span(start, start + length))
  var total = 0
  for minute in 0..30 {
    if spans.count(each => each.start <= minute < each.end) >= count { total += 1 }
  }

  expect covered_by_at_least(count, spans).sum(each => each.minutes()) == total
}
