import ./diary { Agenda }
import ./spans { Span }
import ./worlds { agenda, stop, told, world }

test "a list that's over the limit has only the earliest gap of each factory" {
  bo = Agenda { ..agenda("bo", "ulm"), on_duty: [Span { from: 1_000, until: 1_100 }] }
  ahead = world([("bonn", 100), ("kiel", 9), ("graz", 60)], [agenda("ada", "ulm"), bo])
  change = Change(ahead, ahead.diaries[0], agenda("ada", "ulm", [stop("ulm", 500, 2_000)]))

  whole = Listing(change, ahead, limit: 6)
  expect not whole.is_partial and whole.exposed == change.exposures(ahead)
  expect whole.exposed.size == 6

  part = Listing(change, ahead, limit: each(0, 2, 5))
  expect part.is_partial and told(part.exposed) == "bonn 501..1000, kiel 501..1000, graz 501..1000"
}

test "the earliest gap is whole, however soon it ends" {
  back = each(219, 220, 221, 1_539, 1_540, 1_541, 1_900)
  bo = Agenda { ..agenda("bo", "ulm"), on_duty: [Span { from: back, until: back + 9 }] }
  ahead = world([("bonn", 100), ("graz", 60)], [agenda("ada", "ulm"), bo])
  change = Change(ahead, ahead.diaries[0], agenda("ada", "ulm", [stop("ulm", 99, 2_000)]))
  expect told(Listing(change, ahead, limit: 0).exposed) == "bonn 100..{back}, graz 100..{back}"
}
