import ./spans { Span }
import ./worlds { agenda, stop, told, world }

fn verdict(ahead: Forecast, visit: Stop, model: Str = "tx5") -> Text {
  match refusal(ahead, ahead.diaries[0], model, visit) {
    none => "booked"
    some(:impossible(obstacle)) => obstacle.name
    some(:would_expose(exposed)) => told(exposed)
  }
}

test "a visit that would break a promise is refused, with the factories that it would expose" {
  ahead = world([("bonn", 240), ("kiel", 1440)], [agenda("ada", "ulm")])
  expect verdict(ahead, stop("graz", 1000, 1500)) == "bonn 1001..1420"
  expect verdict(ahead, stop("graz", 1000, 1500, 30)) == "booked"
}

test "the engineer has to be trained, on duty and not on leave" {
  on_duty: List<Span> = [Span { from: 1000, until: 1500 }, Span { from: 2440, until: 5000 }]
  ahead = world(
    [],
    [Agenda { ..agenda("ada", "ulm"), on_duty, leave: [Span { from: 3000, until: 3001 }] }],
  )
  expect verdict(ahead, stop("graz", 1000, 1500)) == "booked"
  expect verdict(ahead, stop("graz", 1000, 3000)) == "booked"
  expect verdict(ahead, stop("graz", 1000, 1500), "uv9") == "untrained"
  expect verdict(ahead, stop("oslo", 1000, 1500)) == "no_travel_time"
  expect verdict(ahead, stop("graz", 999, 1500)) == "off_duty"
  expect verdict(ahead, stop("graz", 1000, 1501)) == "off_duty"
  expect verdict(ahead, stop("graz", 1000, 4000)) == "on_leave"
}

test "there has to be time to travel to and from other visits" {
  ahead = world([], [agenda("ada", "ulm", [stop("bonn", 1000, 1500)])])
  expect verdict(ahead, stop("bonn", 1499, 1600)) == "busy"
  expect verdict(ahead, stop("bonn", 1500, 1600)) == "booked"
  expect verdict(ahead, stop("graz", 1659, 1700)) == "busy"
  expect verdict(ahead, stop("graz", 1660, 1700)) == "booked"
  expect verdict(ahead, stop("graz", 800, 841)) == "busy"
  expect verdict(ahead, stop("graz", 800, 840)) == "booked"
}

test "an engineer can't have set off before the booking was made" {
  at_home = world([], [agenda("ada", "ulm")])
  expect verdict(at_home, stop("graz", 159, 300)) == "too_soon"
  expect verdict(at_home, stop("graz", 160, 300)) == "booked"

  // She left graz at 90, and is on her way home.
  on_the_road = world([], [agenda("ada", "ulm", [stop("graz", 70, 90)])])
  expect verdict(on_the_road, stop("graz", 105, 300)) == "too_soon"
  expect verdict(on_the_road, stop("graz", 210, 300)) == "booked"
}
