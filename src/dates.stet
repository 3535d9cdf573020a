// Finds dates for a visit. Each one passes the same checks as a booking.
import time
import ./booking
import ./change { Change }
import ./diary { Diary }
import ./duty { ClockTime }
import ./forecast { Forecast }
import ./itinerary { PackUp, Site, Stop }
import ./spans { Span }

// Dates and times of day are by each engineer's own clocks.
pub data Wish {
  site: Site,
  model: Text,
  minutes: Int,
  pack_up: PackUp?,
  engineer: Text?,
  earliest: ClockTime,
  latest: ClockTime,
}

pub data Offer { date: time.Date, engineer: Text, span: Span }

const minutes_between_starts = 30

fn Wish.stop_at(self, from: Int) -> Stop {
  span = Span { from, until: from + @minutes }
  Stop { visit: "offered", site: @site, span, pack_up: @pack_up }
}

// Returns the earliest and the latest start.
fn Wish.starts_on(self, date: time.Date, zone: Str) -> (Int, Int) {
  clocks = duty.stored_zone(zone)
  (duty.minute_at(clocks, date, @earliest), duty.minute_at(clocks, date, @latest))
}

// A booking would refuse anyone who isn't trained, or has no way there.
spec fn Wish.suits(self, ahead: Forecast, diary: Diary) -> Bool {
  (@engineer is none or @engineer == diary.agenda.engineer)
    and diary.knows(@model)
    and ahead.travel.between(diary.agenda.base, @site.place) is not none
}

// The test that `booking.refusal` makes.
spec fn would_be_booked(ahead: Forecast, wish: Wish, diary: Diary, from: Int) -> Bool {
  booking.fit_in(ahead, diary, wish.model, wish.stop_at(from)) returns booked
    and booked.exposes_nobody(ahead)
}

spec fn is_sound(ahead: Forecast, wish: Wish, offer: Offer) -> Bool {
  offer.span.until - offer.span.from == wish.minutes and any diary in ahead.diaries {
    wish.suits(ahead, diary)
      and diary.agenda.engineer == offer.engineer
      and would_be_booked(ahead, wish, diary, offer.span.from)
  }
}

// No start on any half hour of the wish would be booked with this engineer.
spec fn is_ruled_out(ahead: Forecast, wish: Wish, diary: Diary, date: time.Date) -> Bool {
  if not wish.suits(ahead, diary) { return true }
  (first, last) = wish.starts_on(date, diary.agenda.zone)
  every from in first..=last by 30 { not would_be_booked(ahead, wish, diary, from) }
}

// Offers the first `limit` dates that work, each with the nearest engineer who can be spared, at
// their earliest start.
pub fn find(ahead: Forecast, wish: Wish, dates: [time.Date], limit: Int) -> List<Offer> {
  claim every offer in result { dates.has(offer.date) and is_sound(ahead, wish, offer) }

  // A date that works is passed over only once there are enough offers.
  claim every at, date in dates {
    (any offer in result { offer.date == date })
      or (every diary in ahead.diaries { is_ruled_out(ahead, wish, diary, date) })
      or (result.size >= limit and every offer in result { dates[..at].has(offer.date) })
  }

  var candidates = nearest_first(ahead, wish), offers = List<Offer>()
  for at, date in dates {
    invariant has_everyone(ahead, wish, candidates)
    invariant every offer in offers { dates[..at].has(offer.date) and is_sound(ahead, wish, offer) }
    invariant every done in dates[..at] {
      (any offer in offers { offer.date == done })
        or every diary in ahead.diaries { is_ruled_out(ahead, wish, diary, done) }
    }

    if offers.size >= limit { break }
    if first_offer(edit candidates, ahead, wish, date) is some(offer) { offers.push(offer) }
  }

  offers
}

fn first_offer(
  edit candidates: List<Candidate>,
  ahead: Forecast,
  wish: Wish,
  date: time.Date,
) -> Offer? {
  proved require has_everyone(ahead, wish, candidates)
  claim has_everyone(ahead, wish, candidates)
  claim if result is some(offer) {
    offer.date == date and is_sound(ahead, wish, offer)
  } else {
    every diary in ahead.diaries { is_ruled_out(ahead, wish, diary, date) }
  }

  for at, edit candidate in candidates {
    invariant every each in (old candidates)[..at] {
      is_ruled_out(ahead, wish, ahead.diaries[each.diary], date)
    }

    if candidate.offer_on(ahead, wish, date) is some(offer) { return offer }
  }

  none
}

spec fn has_everyone(ahead: Forecast, wish: Wish, candidates: [Candidate]) -> Bool {
  (every candidate in candidates {
    candidate.diary < ahead.diaries.size and wish.suits(ahead, ahead.diaries[candidate.diary])
  })
    and every at, diary in ahead.diaries {
      if wish.suits(ahead, diary) {
        any candidate in candidates { candidate.diary == at }
      }
    }
}

// `diary` and `suspects` are positions in the forecast. The suspects are the needs that have ruled
// out this engineer before. They're tried first, which makes most refusals quick.
data Candidate { diary: Size, distance: Int, suspects: List<Size> = [] }

fn nearest_first(ahead: Forecast, wish: Wish) -> List<Candidate> {
  claim has_everyone(ahead, wish, result)

  var candidates = List<Candidate>()
  for at, diary in ahead.diaries {
    if wish.engineer is some(wanted) and wanted != diary.agenda.engineer { continue }
    if not diary.knows(wish.model) { continue }
    distance = ahead.travel.between(diary.agenda.base, wish.site.place) else continue
    candidates.push(Candidate { diary: at, distance })
  }

  candidates.sorted_by(candidate => candidate.distance)
}

fn Candidate.offer_on(edit self, ahead: Forecast, wish: Wish, date: time.Date) -> Offer? {
  proved require @diary < ahead.diaries.size and wish.suits(ahead, ahead.diaries[@diary])
  claim @diary == old @diary
  claim if result is some(offer) {
    offer.date == date and is_sound(ahead, wish, offer)
  } else {
    is_ruled_out(ahead, wish, ahead.diaries[@diary], date)
  }

  diary = ahead.diaries[@diary]
  (first, last) = wish.starts_on(date, diary.agenda.zone)
  for from in first..=last by minutes_between_starts {
    invariant @diary == old @diary
    invariant every tried in first..from by 30 { not would_be_booked(ahead, wish, diary, tried) }

    stop = wish.stop_at(from)
    booked = booking.fit_in(ahead, diary, wish.model, stop) catch _ { continue }
    if @is_harmless(ahead, booked) {
      return Offer { date, engineer: diary.agenda.engineer, span: stop.span }
    }
  }

  none
}

fn Candidate.is_harmless(edit self, ahead: Forecast, booked: Change) -> Bool {
  claim result == booked.exposes_nobody(ahead)
  claim @diary == old @diary

  if @suspects.any(at => not booked.harm_to(ahead, ahead.needs[at]).is_empty()) { return false }
  harmed =
    ahead.needs.find_where(need => not booked.harm_to(ahead, need).is_empty()) else return true
  @suspects.push(harmed)
  false
}
