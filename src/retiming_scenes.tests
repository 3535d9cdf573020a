// Scenes in which a travel time, Ada's base or a factory's place changes while a callout waits.
import random { Rng }
import server/scenarios { Reply, TestClient, power_loss, start }
import ./scenes {
  add_engineer, add_factory, add_leg, at_risk, breakdown, expected, latest, march, response_at,
  set_clock, small_company, visit_body, when, with_server,
}

fn put_on_days(desk: TestClient, base: Str = "ulm") {
  add_engineer(desk, "ada", base, "08:00", "17:00")
}

// It's 21:00 on the 1st, and she's to leave for the mill at 08:00.
fn mill_in_the_morning() -> (TestClient, Reply) {
  desk = small_company()
  put_on_days(desk)
  set_clock("01T20:00")
  mill = breakdown(desk, "mill")
  set_clock("01T21:00")
  (desk, mill)
}

fn check_mill(desk: TestClient, mill: Reply, arrives: Str, listed: Str) {
  power_loss()
  start([])
  expect at_risk(desk) == listed
  (was, moved) = ("\"expected\":\"{march("02T09:00")}", "\"expected\":\"{march(arrives)}")
  expect mill.body.contains(was) and latest(desk, mill).body == mill.body.replace(was, moved)
}

test "a new travel time moves a callout that she has yet to start for" with scenarios {
  with_server(() => {
    (desk, mill) = mill_in_the_morning()
    (minutes, arrives, listed) =
      each((900, "02T23:00", "mill late"), (720, "02T20:00", ""), (30, "02T08:30", ""))
    add_leg(desk, "ulm", "graz", minutes)
    check_mill(desk, mill, arrives, listed)
    add_leg(desk, "ulm", "graz", 60)
    check_mill(desk, mill, "02T09:00", "")
  })
}

test "a new base moves a callout that she has yet to start for" with scenarios {
  with_server(() => {
    (desk, mill) = mill_in_the_morning()
    (base, arrives, listed) = each(("bonn", "02T11:00", ""), ("kiel", "04T08:00", "mill late"))
    put_on_days(desk, base)
    check_mill(desk, mill, arrives, listed)
  })
}

test "a factory's new place moves a callout that she has yet to start for" with scenarios {
  with_server(() => {
    (desk, mill) = mill_in_the_morning()
    add_factory(desk, "mill", "bonn", 1440)
    check_mill(desk, mill, "02T10:00", "")
  })
}

test "a callout that she has started for keeps its time" with scenarios {
  with_server(() => {
    (desk, mill) = mill_in_the_morning()
    set_clock(each("02T08:00", "02T08:30"))
    add_leg(desk, "ulm", "graz", 900)
    check_mill(desk, mill, "02T09:00", "")
  })
}

test "reach and bookings go by a callout's new time" with scenarios {
  with_server(() => {
    (desk, _) = mill_in_the_morning()
    add_leg(desk, "ulm", "graz", 420)
    expect response_at(desk, "mill") == 11 * 60 + 420
    visit = desk.post("/visits", visit_body("ada", "mill", "02T14:00", "02T15:00", 0))
    expect visit.text_at("error") == "busy"
  })
}

// What the service has been told about where things are.
type Atlas { base: Text = "ulm", places: Map<Text, Text>, legs: Map<(Text, Text), Int> = Map() }

fn Atlas.place(self, factory: Str) -> Text { @places.get(factory) else panic("no such factory") }

fn Atlas.leg(self, from: Str, to: Str) -> Int? {
  if from == to { 0 } else { @legs.get((from, to)) }
}

fn Atlas.by_base(self, from: Str, to: Str) -> Int {
  (@leg(from, @base) else 2880) + (@leg(@base, to) else 2880)
}

fn Atlas.set_leg(edit self, desk: TestClient, from: Str, to: Str, minutes: Int) {
  @legs[(from, to)] = minutes
  @legs[(to, from)] = minutes
  add_leg(desk, from, to, minutes)
}

fn Atlas.change(edit self, desk: TestClient, edit rng: Rng) {
  var towns: List<Text> = ["ulm", "bonn", "graz", "kiel"]
  rng.shuffle(edit towns)
  match rng.below(4) {
    0 => {
      @base = towns[0]
      put_on_days(desk, @base)
    }
    1 => {
      factory = @places.keys()[rng.below(@places.size)]
      @places[factory] = towns[0]
      add_factory(desk, factory, towns[0], 1440)
    }
    else => @set_leg(desk, towns[0], towns[1], rng.below(900))
  }
}

// She starts at 08:00, from her base or a visit at the kiln, and goes straight on after each
// repair. All of them are due at 20:00.
fn check_morning(desk: TestClient, atlas: Atlas, queue: [Reply], pack_up: Int?) {
  var place = if pack_up is none { atlas.base } else { atlas.place("kiln") }
  var minute = 8 * 60 + (pack_up else 0), late = List<Text>()
  for at, reported in queue {
    factory = reported.text_at("factory")
    to = atlas.place(factory)
    driving = atlas.leg(place, to) else atlas.by_base(place, to)
    minute += if at == 0 { driving } else { min(driving, atlas.by_base(place, to)) }
    expect expected(desk, reported) == march(when(minute))
    if minute > 20 * 60 { late.push("{factory} late") }
    (place, minute) = (to, minute + reported.int_at("repair_minutes"))
  }

  expect at_risk(desk) == late.join(", ")
}

test "whatever moves overnight, each of the morning's trips takes its present time" (seed: u32)
    with scenarios {
  set_time_limit(5m)
  with_server(() => {
    desk = small_company()
    var rng = random.new(seed)
    var atlas = Atlas {
      places: Map.of_pairs([
        ("kiln", "graz"),
        ("press", "bonn"),
        ("mill", "graz"),
        ("forge", "ulm"),
      ]),
    }

    for factory, place in atlas.places { add_factory(desk, factory, place, 1440) }
    for (from, to) in [("ulm", "bonn"), ("ulm", "graz"), ("bonn", "graz")] {
      atlas.set_leg(desk, from, to, rng.below(150))
    }

    pack_up = [none, some(0), some(30)][rng.below(3)]
    if pack_up is not none {
      visit = visit_body("ada", "kiln", "01T14:00", "03T14:00", pack_up)
      expect desk.post("/visits", visit).status() == 201
    }

    put_on_days(desk)
    set_clock("01T20:00")
    var factories: List<Text> = ["press", "mill", "forge"]
    rng.shuffle(edit factories)
    queue = factories.map(factory => breakdown(desk, factory, 1 + rng.below(60)))
    for hour in 0..8 {
      set_clock(when(60 * hour + 59))
      atlas.change(desk, edit rng)
      check_morning(desk, atlas, queue, pack_up)
    }
  })
}
