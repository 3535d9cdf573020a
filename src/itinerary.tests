// The base is ulm.
fn roads() -> Travel {
  var travel = Travel.new()
  travel.set("ulm", "bonn", 100)
  travel.set("ulm", "kiel", 150)
  travel.set("bonn", "kiel", 70)
  travel
}

fn stop_at(place: Id, from: Int, until: Int) -> Stop {
  Stop {
    visit: place,
    site: Site { factory: place, place },
    span: Span { from, until },
    pack_up: none,
  }
}

fn told(itinerary: Itinerary) -> Text {
  lines = itinerary.stints
    .filter(stint => stint.span.from > 1)
    .map(stint => match stint.whereabouts {
      :free(place) => "{stint.span.from} {place}"
      :road(_, to, _) => "{stint.span.from} to {to}"
      :working(_, _) => "{stint.span.from} works"
      :committed => "{stint.span.from} committed"
    })

  lines.join(", ")
}

test "an engineer goes out just in time, and comes home" {
  expect told(plan(roads(), "ulm", [stop_at("bonn", 500, 600)]))
    == "401 to bonn, 500 bonn, 501 works, 600 bonn, 601 to ulm, 700 ulm"
}

test "they go home between visits only if there's time" {
  first = stop_at("bonn", 500, 600)
  expect told(plan(roads(), "ulm", [stop_at("kiel", 850, 900), first]))
    .contains("600 bonn, 601 to ulm, 700 ulm, 701 to kiel, 850 kiel")
  expect told(plan(roads(), "ulm", [stop_at("kiel", 849, 900), first]))
    .contains("600 bonn, 601 to kiel, 849 kiel")
}

test "a visit that can't be reached in time is late" {
  first = stop_at("bonn", 500, 600)
  expect plan(roads(), "ulm", [first, stop_at("kiel", 670, 900)]).late.is_empty()
  expect plan(roads(), "ulm", [first, stop_at("kiel", 669, 900)]).late
    == [Lateness { visit: "kiel", arrives: 670 }]
}

test "a journey with no time of its own goes by way of the base" {
  var travel = roads()
  travel.set("ulm", "graz", 300)
  expect journey(travel, "ulm", "bonn", "graz") == 400
}
