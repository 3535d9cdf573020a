import ./itinerary { Stop }
import ./worlds { agenda, stop, told, world }

// What's exposed if the first engineer's work becomes `stops`.
fn exposed_by(ahead: Forecast, stops: List<Stop>) -> Text {
  first = ahead.diaries[0]
  told(Change(ahead, first, Agenda { ..first.agenda, stops }).exposures(ahead))
}

test "packing up counts, to the minute" {
  ahead = world([("bonn", 240)], [agenda("ada", "ulm")])
  expect exposed_by(ahead, [stop("graz", 1000, 1500, 80)]) == ""

  // From 1420 on, she can finish the visit and still be there in time.
  expect exposed_by(ahead, [stop("graz", 1000, 1500, 81)]) == "bonn 1001..1420"
}

test "a visit that can't be abandoned has to be short enough to finish" {
  ahead = world([("bonn", 240)], [agenda("ada", "ulm")])
  expect exposed_by(ahead, [stop("graz", 1000, 1081)]) == ""
  expect exposed_by(ahead, [stop("graz", 1000, 1082)]) == "bonn 1001..1002"
}

test "the journeys count too, and the factory that's visited has its engineer" {
  ahead = world([("bonn", 240), ("kiel", 600)], [agenda("ada", "ulm")])
  expect exposed_by(ahead, [stop("kiel", 1000, 2000)]) == "bonn 401..2460"
}

test "a colleague in reach keeps the promise" {
  ahead = world([("bonn", 240)], [agenda("ada", "ulm"), agenda("bo", "graz")])
  expect exposed_by(ahead, [stop("kiel", 1000, 2000)]) == ""
}

test "a factory that's already out of reach counts only if it would wait longer" {
  long_visit = stop("bonn", 1000, 2000)
  expect exposed_by(world([("kiel", 240)], [agenda("ada", "ulm"), agenda("bo", "graz")]), [
    long_visit,
  ]) == ""
  expect exposed_by(world([("kiel", 240)], [agenda("ada", "ulm"), agenda("bo", "bonn")]), [
    long_visit,
  ]) == "kiel 901..2100"
}

test "dropping a visit exposes a factory that was covered from there" {
  ahead = world([("kiel", 240)], [agenda("ada", "ulm", [stop("kiel", 1000, 2000)])])
  expect exposed_by(ahead, []) == "kiel 401..2001"
}
