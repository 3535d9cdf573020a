// Small forecasts for the tests of the core. The time is minute 100, every laser is a tx5, everyone
// is always on duty, and each factory is named after its place.
import ./contract_clock { Promise, round_the_clock }
import ./diary { Agenda, Diary }
import ./forecast { Exposure, Forecast, Need }
import ./itinerary { PackUp, Site, Stop }
import ./queue { Callout, Plan }
import ./reach { Trip }
import ./roster { Id }
import ./spans { Span }
import ./travel { Travel }

// The places lie along one road, this many minutes from its start.
const places: List<(Text, Int)> = [("bonn", 0), ("ulm", 100), ("graz", 160), ("kiel", 700)]

pub fn site(place: Id) -> Site { Site { factory: place, place } }

pub fn stop(place: Id, from: Int, until: Int, pack_up: PackUp? = none) -> Stop {
  Stop { visit: "{place}-{from}", site: site(place), span: Span { from, until }, pack_up }
}

// The only callout in a queue.
pub fn callout(place: Id, trip: Trip, repair: Int, origin: Id? = none) -> Callout {
  plan = Plan {
    trip,
    sent: 0,
    turn: 0,
    origin,
    during: none,
    breaks_off: false,
    follows: none,
    counts_from: 0,
  }

  Callout { emergency: "e", site: site(place), repair, plan }
}

pub fn agenda(engineer: Str, base: Id, stops: List<Stop> = []) -> Agenda {
  Agenda {
    engineer,
    base,
    models: Set.of(["tx5"]),
    zone: "UTC",
    on_duty: [Span { from: 0, until: 50_000 }],
    stops,
  }
}

pub fn world(promises: List<(Id, Promise)>, agendas: List<Agenda>) -> Forecast {
  var travel = Travel.new()
  for (a, a_at) in places {
    for (b, b_at) in places {
      if a_at < b_at { travel.set(a, b, b_at - a_at) }
    }
  }

  needs = promises.map(((place, promise)) => Need {
    site: site(place),
    model: "tx5",
    clock: round_the_clock(promise),
  })

  diaries = agendas.map(each_agenda => Diary(travel, each_agenda, now: 100))
  Forecast { now: 100, travel, needs, diaries }
}

pub fn told(exposures: [Exposure]) -> Text {
  exposures.map(gap => "{gap.factory} {gap.span.from}..{gap.span.until}").join(", ")
}
