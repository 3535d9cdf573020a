// One engineer's work and duty hours, and the chances that those leave to send them somewhere.
import ./itinerary { Callout, Itinerary, Site, Stint, Stop }
import ./reach { Chance }
import ./response
import ./roster { Id }
import ./spans { Span }
import ./travel { Travel }

pub data Agenda {
  engineer: Text,
  base: Id,
  models: Set<Text>,
  zone: Text,
  on_duty: List<Span>,
  leave: List<Span> = [],
  stops: List<Stop> = [],
  callouts: List<Callout> = [],
}

pub fn Agenda.is_on_duty(self, minute: Int) -> Bool { @on_duty.any(shift => shift.has(minute)) }

// `posts` are the parts of the itinerary in which they're on duty.
pub type Diary { pub readonly agenda: Agenda, pub readonly route: Itinerary, posts: List<Stint> }

pub fn Diary.new(travel: Travel, take agenda: Agenda, now: Int) -> Diary {
  route = itinerary.plan(travel, agenda.base, agenda.stops, agenda.callouts, now)
  var posts = List<Stint>()
  for stint in route.stints {
    for shift in agenda.on_duty {
      if shift.overlaps(stint.span) {
        posts.push(Stint { ..stint, span: shift.within(stint.span) })
      }
    }
  }

  Diary { agenda, route, posts }
}

pub fn Diary.knows(self, model: Str) -> Bool { @agenda.models.has(model) }

// Returns their chances to set off for a factory that fall at least partly in `window`.
pub fn Diary.chances(self, travel: Travel, to: Site, window: Span) -> List<Chance> {
  var chances = List<Chance>()
  for post in @posts[@posts.partition_point(post => post.span.until <= window.from)..] {
    if post.span.from >= window.until { break }
    delay = response.delay(travel, post.whereabouts, to) else continue
    chances.push(Chance { span: post.span, delay })
  }

  chances
}
