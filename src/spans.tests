type Small = Int where 0 <= it <= 20

test "cutting leaves the other minutes, in spans that are in order, apart and not empty" (
  holes: List<(Small, Small)>,
) {
  var left: List<Span> = [Span { from: 2, until: 18 }]
  cut_all(edit left, holes.map(((from, until)) => Span { from, until }))

  for minute in 0..=20 {
    is_left = 2 <= minute < 18 and not holes.any(((from, until)) => from <= minute < until)
    expect left.any(span => span.has(minute)) == is_left
  }

  expect left.all(span => span.from < span.until)
  for i in 1..left.size { expect left[i - 1].until < left[i].from }
  expect outside(Span { from: 2, until: 18 }, holes.map(((from, until)) => Span { from, until }))
    == left
}

test "merging keeps just the same minutes, in spans that are in order and apart" (
  pairs: List<(Small, Small)>,
) {
  joined = merged(pairs.map(((from, until)) => Span { from, until }))
  for minute in -1..=21 {
    expect joined.any(span => span.has(minute))
      == pairs.any(((from, until)) => from <= minute < until)
  }

  for i in 1..joined.size { expect joined[i - 1].until < joined[i].from }
}
