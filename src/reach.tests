type Small = Int where 0 <= it <= 20

fn chances_of(drawn: [(Small, Small, Small)]) -> List<Chance> {
  drawn.map(((from, extra, delay)) => Chance {
    span: Span { from, until: from + extra + 1 },
    delay,
  })
}

// Tries every minute at which the engineer could leave.
fn slow_arrival(chances: [Chance], breakdown: Int) -> Int {
  var soonest = Int.max_value()
  for leaves in breakdown..50 {
    for chance in chances {
      if chance.span.from <= leaves < chance.span.until {
        soonest = min(soonest, leaves + chance.delay)
      }
    }
  }

  soonest
}

test "a promise is kept to the minute, and waiting counts" {
  var breakdowns: List<Span> = [Span { from: 0, until: 1000 }]
  cut_in_reach(edit breakdowns, [Chance { span: Span { from: 0, until: 1000 }, delay: 241 }], 240)
  cut_in_reach(edit breakdowns, [Chance { span: Span { from: 500, until: 600 }, delay: 200 }], 240)
  cut_in_reach(edit breakdowns, [Chance { span: Span { from: 900, until: 1000 }, delay: 240 }], 240)
  expect breakdowns == [Span { from: 0, until: 460 }, Span { from: 600, until: 900 }]
}

test "comparing by spans agrees with trying each minute" (
  now: List<(Small, Small, Small)>,
  earlier: List<(Small, Small, Small)>,
) {
  (chances, former) = (chances_of(now), chances_of(earlier))
  var slower: List<Span> = [Span { from: 0, until: 50 }]
  cut_as_soon(edit slower, chances, former)
  for minute in 0..50 {
    is_slower = slow_arrival(chances, minute) > slow_arrival(former, minute)
    expect slower.any(span => span.has(minute)) == is_slower
  }
}
