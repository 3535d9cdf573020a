// One engineer's work and duty hours, and the chances that those leave to send them somewhere.
import ./itinerary { Itinerary, Site, Stint, Stop }
import ./queue { Callout }
import ./reach { Chance, arrival, arrives_by, is_open }
import ./response
import ./roster { Id }
import ./spans { Span, includes }
import ./travel { Travel }

pub type DutyHours = List<Span>
  where every i in 1..it.size { it[i - 1].until <= it[i].from < it[i].until }

pub data Agenda {
  engineer: Text,
  base: Id,
  models: Set<Text>,
  zone: Text,
  on_duty: DutyHours,
  leave: List<Span> = [],
  stops: List<Stop> = [],
  callouts: List<Callout> = [],
}

pub fn Agenda.is_on_duty(self, minute: Int) -> Bool { @on_duty.any(shift => shift.has(minute)) }

// Replaces the stop for the same visit, if there is one.
pub fn Agenda.update_stop(edit self, stop: Stop) {
  if @stops.find_where(one => one.visit == stop.visit) is some(at) { @stops[at] = stop }
}

// `posts` are the parts of the itinerary in which they're on duty.
pub type Diary { pub readonly agenda: Agenda, pub readonly route: Itinerary, posts: List<Stint> }
  claim @route.covers_all_time()
  claim are_posts(@posts, @route, @agenda.on_duty)

spec fn is_post(post: Stint, route: Itinerary, on_duty: [Span]) -> Bool {
  every minute: Int {
    if post.span.has(minute) {
      includes(on_duty, minute) and route.whereabouts_at(minute) == post.whereabouts
    }
  }
}

spec fn has_post(posts: [Stint], minute: Int) -> Bool {
  any post in posts { post.span.from <= minute < post.span.until }
}

spec fn are_posts(posts: [Stint], route: Itinerary, on_duty: [Span]) -> Bool {
  itinerary.are_in_order(posts)
    and (every post in posts { is_post(post, route, on_duty) })
    and every minute: Int {
      if includes(on_duty, minute) and route.whereabouts_at(minute) is not none {
        has_post(posts, minute)
      }
    }
}

pub fn Diary.new(travel: Travel, take agenda: Agenda, now: Int) -> Diary {
  claim identical(result.agenda, old agenda)

  route = itinerary.plan(travel, agenda.base, agenda.stops, agenda.callouts, now)
  posts = posts_of(route, agenda.on_duty)
  Diary { agenda, route, posts }
}

fn posts_of(route: Itinerary, on_duty: DutyHours) -> List<Stint> {
  proved require route.covers_all_time()
  claim are_posts(result, route, on_duty)

  var posts = List<Stint>()
  for at, stint in route.stints {
    invariant itinerary.are_in_order(posts)

    for done, shift in on_duty {
      invariant every post in posts {
        is_post(post, route, on_duty)
          and post.span.until <= stint.span.until
          and (post.span.until <= stint.span.from
            or (done > 0 and post.span.until <= on_duty[done - 1].until))
      }

      invariant every minute: Int {
        if (includes(on_duty, minute) and has_post(route.stints[..at], minute))
            or (includes(on_duty[..done], minute) and stint.span.has(minute)) {
          has_post(posts, minute)
        }
      }

      if shift.overlaps(stint.span) {
        posts.push(Stint { ..stint, span: shift.within(stint.span) })
      }
    }
  }

  posts
}

pub fn Diary.knows(self, model: Str) -> Bool { @agenda.models.has(model) }

// How long they'd take to get to a factory, if they can be sent there at this minute.
pub spec fn Diary.delay_at(self, travel: Travel, to: Site, minute: Int) -> Int? {
  claim if result is some(minutes) { minutes >= 0 and 0 <= minute < Int.max_value() }

  if not includes(@agenda.on_duty, minute) { return none }
  response.time_needed(travel, try @route.whereabouts_at(minute), to)
}

// Whether they could be at a factory by `deadline`, for a breakdown at the minute `breakdown`.
pub spec fn Diary.can_reach(self, travel: Travel, to: Site, breakdown: Int, deadline: Int) -> Bool {
  any leaves: Int {
    leaves >= breakdown
      and @delay_at(travel, to, leaves) is some(delay)
      and leaves + delay <= deadline
  }
}

pub spec fn Diary.is_chance(self, travel: Travel, to: Site, chance: Chance) -> Bool {
  chance.span.from < chance.span.until and every minute: Int {
    if chance.span.has(minute) { @delay_at(travel, to, minute) == chance.delay }
  }
}

// Each of `chances` is one that they really have, and none in `window` is left out.
pub spec fn Diary.has_chances(
  self,
  travel: Travel,
  to: Site,
  window: Span,
  chances: [Chance],
) -> Bool {
  (every chance in chances {
    @is_chance(travel, to, chance) and chance.span.overlaps(window)
  })
    and every minute: Int {
      if window.has(minute) and @delay_at(travel, to, minute) is not none {
        any chance in chances { chance.span.has(minute) }
      }
    }
}

// Returns their chances to set off for a factory that fall at least partly in `window`.
pub fn Diary.chances(self, travel: Travel, to: Site, window: Span) -> List<Chance> {
  claim if not window.is_empty() { @has_chances(travel, to, window, result) }

  var chances = List<Chance>()
  first = @posts.partition_point(post => post.span.until <= window.from)
  for at in first..@posts.size {
    invariant every chance in chances {
      @is_chance(travel, to, chance)
        and chance.span.until > window.from
        and chance.span.from < window.until
    }

    invariant every minute: Int {
      if window.has(minute)
          and @delay_at(travel, to, minute) is not none
          and has_post(@posts[..at], minute) {
        any chance in chances { chance.span.has(minute) }
      }
    }

    post = @posts[at]
    if post.span.from >= window.until { break }
    delay = response.delay(travel, post.whereabouts, to) else continue
    chances.push(Chance { span: post.span, delay })
  }

  chances
}

// A chance that's open gets them there, at the time that it says.
pub proof fn chance_is_real(
  diary: Diary,
  travel: Travel,
  to: Site,
  chance: Chance,
  breakdown: Int,
) {
  require diary.is_chance(travel, to, chance), is_open(chance, breakdown)
  claim diary.delay_at(travel, to, max(breakdown, chance.span.from)) == chance.delay
  claim diary.can_reach(travel, to, breakdown, arrival(chance, breakdown))
}

// The chances in a window decide any breakdown in it, up to a deadline in it.
pub proof fn chances_decide(
  diary: Diary,
  travel: Travel,
  to: Site,
  window: Span,
  chances: [Chance],
  breakdown: Int,
  deadline: Int,
) {
  require diary.has_chances(travel, to, window, chances), window.from <= breakdown
  claim if arrives_by(chances, breakdown, deadline) {
    diary.can_reach(travel, to, breakdown, deadline)
  }

  claim if deadline < window.until and diary.can_reach(travel, to, breakdown, deadline) {
    arrives_by(chances, breakdown, deadline)
  }

  prove every chance in chances {
    if is_open(chance, breakdown) {
      diary.can_reach(travel, to, breakdown, arrival(chance, breakdown))
    }
  } by {
    chance_is_real(diary, travel, to, chance, breakdown)
  }
}
