// How long an engineer takes to get to a factory, from the minute when they're sent.
import ./itinerary { Site, Whereabouts }
import ./travel { Travel }

// The rules in NOTES.md, for other claims to build on.
pub spec fn time_needed(travel: Travel, whereabouts: Whereabouts, to: Site) -> Int? {
  claim if result is some(minutes) { minutes >= 0 }

  match whereabouts {
    :committed => none
    :free(place) => try travel.between(place, to.place)
    :working(site, pack_up) => if site.factory == to.factory {
      0
    } else {
      (try pack_up) + (try travel.between(site.place, to.place))
    }
    :road(from, onward, length) =>
      worst_case(length, travel.between(from, to.place), travel.between(onward, to.place))
  }
}

spec fn worst_case(length: Int, from_start: Int?, from_end: Int?) -> Int? {
  back = from_start else return length + (try from_end)
  ahead = from_end else return length + back
  min(min(length + back, length + ahead), (length + back + ahead + 1) / 2)
}

// Returns none if they can't be sent there.
pub fn delay(travel: Travel, whereabouts: Whereabouts, to: Site) -> Int? {
  claim result == time_needed(travel, whereabouts, to)

  // Nobody leaves work that can't be abandoned, and leaving other work takes packing up and travel.
  claim if whereabouts is :working(site, pack_up) and site.factory != to.factory {
    if pack_up is some(packing) and travel.between(site.place, to.place) is some(driving) {
      result is some(total) and total == packing + driving
    } else {
      result is none
    }
  }

  match whereabouts {
    :free(place) => try travel.between(place, to.place)
    :road(from, onward, minutes) =>
      from_road(minutes, travel.between(from, to.place), travel.between(onward, to.place))
    :working(site, _) if site.factory == to.factory => 0
    :working(site, pack_up) => (try pack_up) + (try travel.between(site.place, to.place))
    :committed => none
  }
}

// An engineer on the road turns back or carries on, whichever is quicker. Nobody tracks them, so
// this is the time from the worst point of the road, given the times from its two ends.
pub fn from_road(length: Int, from_start: Int?, from_end: Int?) -> Int? {
  // Wherever they really are, one of the two ways gets them there within the result.
  claim if result is some(allowed) {
    every driven in 0..=length {
      (from_start is some(back) and driven + back <= allowed)
        or (from_end is some(ahead) and length - driven + ahead <= allowed)
    }
  }

  match (from_start, from_end) {
    (some(back), some(ahead)) => min(length + min(back, ahead), (length + back + ahead).ceil_div(2))
    (some(known), none) | (none, some(known)) => length + known
    (none, none) => none
  }
}

expect from_road(60, 200, 200) == 230
expect from_road(150, 150, 0) == 150
expect from_road(60, none, 10) == 70
expect from_road(60, none, none) is none
