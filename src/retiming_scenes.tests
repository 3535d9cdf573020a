// Scenes in which a travel time, Ada's base or a factory's place changes while a callout waits.
import random { Rng }
import server/scenarios { Reply, TestClient, power_loss, start }
import ./scenes {
  add_factory, add_leg, at_risk, breakdown, close_emergency, company_on_days, estimate, expected,
  latest, march, put_on_days, response_at, set_clock, small_company, visit_body, when, with_server,
}

// It's 21:00 on the 1st, and she's to leave for the mill at 08:00.
fn mill_in_the_morning() -> (TestClient, Reply) {
  desk = company_on_days()
  set_clock("01T20:00")
  mill = breakdown(desk, "mill")
  set_clock("01T21:00")
  (desk, mill)
}

fn check_mill(desk: TestClient, mill: Reply, arrives: Str, listed: Str) {
  power_loss()
  start([])
  expect at_risk(desk) == listed
  (was, moved) = ("\"expected\":\"{march("02T09:00")}", "\"expected\":\"{march(arrives)}")
  expect mill.body.contains(was) and latest(desk, mill).body == mill.body.replace(was, moved)
}

test "a new travel time moves a callout that she has yet to start for" with scenarios {
  with_server(() => {
    (desk, mill) = mill_in_the_morning()
    (minutes, arrives, listed) =
      each((900, "02T23:00", "mill late"), (720, "02T20:00", ""), (30, "02T08:30", ""))
    add_leg(desk, "ulm", "graz", minutes)
    check_mill(desk, mill, arrives, listed)
    add_leg(desk, "ulm", "graz", 60)
    check_mill(desk, mill, "02T09:00", "")
  })
}

test "a new base moves a callout that she has yet to start for" with scenarios {
  with_server(() => {
    (desk, mill) = mill_in_the_morning()
    (base, arrives, listed) = each(("bonn", "02T11:00", ""), ("kiel", "04T08:00", "mill late"))
    put_on_days(desk, base)
    check_mill(desk, mill, arrives, listed)
  })
}

test "a factory's new place moves a callout that she has yet to start for" with scenarios {
  with_server(() => {
    (desk, mill) = mill_in_the_morning()
    add_factory(desk, "mill", "bonn", 1440)
    check_mill(desk, mill, "02T10:00", "")
  })
}

test "a callout that she has started for keeps its time" with scenarios {
  with_server(() => {
    (desk, mill) = mill_in_the_morning()
    set_clock(each("02T08:00", "02T08:30"))
    add_leg(desk, "ulm", "graz", 900)
    check_mill(desk, mill, "02T09:00", "")
  })
}

test "roads that close under her move only the callout that follows the repair" with scenarios {
  with_server(() => {
    desk = small_company()
    set_clock("02T10:00")
    (press, mill) = (breakdown(desk, "press"), breakdown(desk, "mill"))
    expect expected(desk, press) == march("02T12:00") and expected(desk, mill) == march("02T19:00")

    set_clock("02T10:30")
    for place in ["ulm", "graz"] { add_leg(desk, "bonn", place, 900) }
    expect expected(desk, press) == march("02T12:00") and expected(desk, mill) == march("03T07:00")
    expect at_risk(desk) == ""
  })
}

test "reach and bookings go by a callout's new time" with scenarios {
  with_server(() => {
    (desk, _) = mill_in_the_morning()
    add_leg(desk, "ulm", "graz", 420)
    expect response_at(desk, "mill") == 11 * 60 + 420
    visit = desk.post("/visits", visit_body("ada", "mill", "02T14:00", "02T15:00", 0))
    expect visit.text_at("error") == "busy"
  })
}

test "a trip that's held up by a repair takes the new time too, if that ends early" with scenarios {
  with_server(() => {
    desk = company_on_days()
    set_clock("01T16:00")
    (press, mill) = (breakdown(desk, "press"), breakdown(desk, "mill"))
    estimate(desk, press, 1000)
    add_leg(desk, "ulm", "graz", 100)
    expect expected(desk, mill) == march("02T13:40")
    set_clock("01T22:00")
    close_emergency(desk, press)
    expect expected(desk, mill) == march("02T09:40")
  })
}

test "a longer way home holds up the morning's callout, unless she's home already" with scenarios {
  with_server(() => {
    desk = company_on_days()
    set_clock("01T16:00")
    (press, mill) = (breakdown(desk, "press"), breakdown(desk, "mill"))
    set_clock("01T22:00")
    close_emergency(desk, press)
    (changed, arrives) = each(("01T23:00", "02T14:00"), ("02T03:00", "02T09:00"))
    set_clock(changed)
    add_leg(desk, "ulm", "bonn", 900)
    expect expected(desk, mill) == march(arrives)
    add_leg(desk, "ulm", "graz", 90)
    expect expected(desk, mill) == march(arrives.replace(":00", ":30"))
    add_leg(desk, "ulm", "bonn", 120)
    expect expected(desk, mill) == march("02T09:30")
  })
}

test "a trip that begins at a visit, or on the road to one, goes by the new times" with scenarios {
  with_server(() => {
    desk = small_company()
    (factory, from, to, minutes, arrives) = each(
      ("press", "02T09:00", "graz", 900, "02T12:00"),  // She carries on to bonn.
      ("press", "02T08:00", "bonn", 900, "02T09:00"),  // She can't get to bonn, and goes from ulm.
      ("mill", "02T08:30", "graz", 300, "02T08:30"),   // She leaves earlier for the visit.
      ("mill", "02T08:30", "graz", 900, "02T23:30"),   // It's too late for that.
    )

    expect desk.post("/visits", visit_body("ada", factory, from, "02T12:00", 0)).status() == 201
    put_on_days(desk)
    set_clock("01T20:00")
    mill = breakdown(desk, "mill")
    add_leg(desk, "ulm", to, minutes)
    expect expected(desk, mill) == march(arrives)
  })
}

test "a trip that a mistaken travel time moved to her base still begins there" with scenarios {
  with_server(() => {
    desk = small_company()
    expect desk.post("/visits", visit_body("ada", "mill", "02T08:30", "02T12:00", 0)).status()
      == 201
    put_on_days(desk)
    set_clock("01T20:00")
    mill = breakdown(desk, "mill")
    expect expected(desk, mill) == march("02T08:30")

    for (minutes, arrives) in [(900, "02T23:30"), (60, "02T09:30")] {
      add_leg(desk, "ulm", "graz", minutes)
      expect expected(desk, mill) == march(arrives)
    }
  })
}

test "a trip from where she was staying for a postponed visit takes the new time" with scenarios {
  with_server(() => {
    desk = small_company()
    add_leg(desk, "ulm", "bonn", 600)
    for day in ["02", "03"] {
      visit = visit_body("ada", "press", "{day}T09:00", "{day}T16:00", 0)
      expect desk.post("/visits", visit).status() == 201
    }

    add_leg(desk, "ulm", "graz", 700)
    put_on_days(desk)
    set_clock("02T20:00")
    mill = breakdown(desk, "mill")
    second = desk.get("/visits").text_at("visits.1.id")
    expect desk.post("/visits/{second}/postpone", "").status() == 200
    set_clock(each("02T20:00", "03T07:00"))
    expect expected(desk, mill) == march("03T11:00")
    add_leg(desk, "bonn", "graz", 300)
    expect expected(desk, mill) == march("03T13:00")
  })
}

test "a trip through a false alarm's factory takes the new time of each leg" with scenarios {
  with_server(() => {
    (desk, mill) = mill_in_the_morning()
    add_factory(desk, "forge", "oslo", 1440)
    add_leg(desk, "graz", "oslo", 30)
    forge = breakdown(desk, "forge")
    close_emergency(desk, mill)
    for (to, minutes, arrives) in [
      ("bonn", 900, "09:30"),
      ("graz", 90, "10:00"),
      ("oslo", 70, "09:10"),
    ] {
      add_leg(desk, "ulm", to, minutes)
      expect expected(desk, forge) == march("02T{arrives}")
    }
  })
}

test "a second breakdown waits for its own repair if she now gets there off duty" with scenarios {
  with_server(() => {
    (desk, _) = mill_in_the_morning()
    second = breakdown(desk, "mill")
    add_leg(desk, "ulm", "graz", 600)
    expect expected(desk, second) == march("02T22:00") and at_risk(desk) == "mill late"
  })
}

// What the service has been told about where things are.
type Atlas { base: Text = "ulm", places: Map<Text, Text>, legs: Map<(Text, Text), Int> = Map() }

fn Atlas.place(self, factory: Str) -> Text { @places.get(factory) else panic("no such factory") }

fn Atlas.leg(self, from: Str, to: Str) -> Int? {
  if from == to { 0 } else { @legs.get((from, to)) }
}

fn Atlas.by_base(self, from: Str, to: Str) -> Int {
  (@leg(from, @base) else 2880) + (@leg(@base, to) else 2880)
}

fn Atlas.drive(self, from: Str, to: Str) -> Int { @leg(from, to) else @by_base(from, to) }

fn Atlas.set_leg(edit self, desk: TestClient, from: Str, to: Str, minutes: Int) {
  @legs[(from, to)] = minutes
  @legs[(to, from)] = minutes
  add_leg(desk, from, to, minutes)
}

fn Atlas.change(edit self, desk: TestClient, edit rng: Rng) {
  var towns: List<Text> = ["ulm", "bonn", "graz", "kiel"]
  rng.shuffle(edit towns)
  match rng.below(4) {
    0 => {
      @base = towns[0]
      put_on_days(desk, @base)
    }
    1 => {
      factory = @places.keys()[rng.below(@places.size)]
      @places[factory] = towns[0]
      add_factory(desk, factory, towns[0], 1440)
    }
    else => @set_leg(desk, towns[0], towns[1], rng.below(900))
  }
}

// If it's quicker to go home first, she's to leave her base for it at the minute `from_base`.
data Call { reported: Reply, from_base: Int? }

fn report_all(desk: TestClient, atlas: Atlas, edit rng: Rng, pack_up: Int?) -> List<Call> {
  var factories: List<Text> = ["press", "mill", "forge"], queue = List<Call>()
  rng.shuffle(edit factories)
  for factory in factories {
    (place, free_at) = check_morning(desk, atlas, queue, pack_up)
    to = atlas.place(factory)
    goes_home = not queue.is_empty() and atlas.by_base(place, to) < atlas.drive(place, to)

    // She's never in two places at once.
    home_at = free_at + max(atlas.drive(place, atlas.base), 1)
    from_base = if goes_home { some(home_at) } else { none }
    queue.push(Call { reported: breakdown(desk, factory, 1 + rng.below(60)), from_base })
  }

  queue
}

// She starts at 08:00, from her base or a visit at the kiln, and all of them are due at 20:00.
// Returns where and when she finishes.
fn check_morning(desk: TestClient, atlas: Atlas, queue: [Call], pack_up: Int?) -> (Text, Int) {
  var place = if pack_up is none { atlas.base } else { atlas.place("kiln") }
  var free_at = 8 * 60 + (pack_up else 0), late = List<Text>()
  for at, Call { reported, from_base } in queue {
    factory = reported.text_at("factory")
    to = atlas.place(factory)
    var arrives = free_at + atlas.drive(place, to)
    if at > 0 { arrives = min(arrives, free_at + atlas.by_base(place, to)) }
    if from_base is some(leaves) and free_at <= leaves {
      arrives = max(arrives, leaves + atlas.drive(atlas.base, to))
    }

    expect expected(desk, reported) == march(when(arrives))
    if arrives > 20 * 60 { late.push("{factory} late") }
    (place, free_at) = (to, arrives + reported.int_at("repair_minutes"))
  }

  expect at_risk(desk) == late.join(", ")
  (place, free_at)
}

fn play_night(seed: Int) {
  with_server(() => {
    desk = small_company()
    var rng = random.new(seed)
    var atlas = Atlas {
      places: Map.of_pairs([
        ("kiln", "graz"),
        ("press", "bonn"),
        ("mill", "graz"),
        ("forge", "ulm"),
      ]),
    }

    for factory, place in atlas.places { add_factory(desk, factory, place, 1440) }
    for (from, to) in [("ulm", "bonn"), ("ulm", "graz"), ("bonn", "graz")] {
      atlas.set_leg(desk, from, to, rng.below(150))
    }

    pack_up = [none, some(0), some(30)][rng.below(3)]
    if pack_up is not none {
      visit = visit_body("ada", "kiln", "01T14:00", "03T14:00", pack_up)
      expect desk.post("/visits", visit).status() == 201
    }

    put_on_days(desk)
    set_clock("01T20:00")
    queue = report_all(desk, atlas, edit rng, pack_up)
    for hour in 0..8 {
      set_clock(when(60 * hour + 59))
      atlas.change(desk, edit rng)
      _ = check_morning(desk, atlas, queue, pack_up)
    }
  })
}

test "whatever moves overnight, each of the morning's trips takes its present time" (seed: u32)
    with scenarios {
  set_time_limit(5m)
  play_night(seed)
}

test "nights when her base moves, and she was to go home between two repairs" with scenarios {
  play_night(each(55, 2_346_080_734))
}
