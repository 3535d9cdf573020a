// Finds dates for a visit. Each one passes the same checks as a booking.
import time
import ./booking
import ./change { Change }
import ./duty { ClockTime }
import ./forecast { Forecast }
import ./itinerary { PackUp, Site, Stop }
import ./spans { Span }

// Dates and times of day are by each engineer's own clocks.
pub data Wish {
  site: Site,
  model: Text,
  minutes: Int,
  pack_up: PackUp?,
  engineer: Text?,
  earliest: ClockTime,
  latest: ClockTime,
}

pub data Offer { date: time.Date, engineer: Text, span: Span }

const minutes_between_starts = 30

// Offers the first `limit` dates that work, each with the nearest engineer who can be spared, at
// their earliest start.
pub fn find(ahead: Forecast, wish: Wish, dates: [time.Date], limit: Int) -> List<Offer> {
  var candidates = nearest_first(ahead, wish), offers = List<Offer>()
  for date in dates {
    if offers.size >= limit { break }
    for edit candidate in candidates {
      offers.push(candidate.offer_on(ahead, wish, date) else continue)
      break
    }
  }

  offers
}

// `diary` and `suspects` are positions in the forecast. The suspects are the needs that have ruled
// out this engineer before. They're tried first, which makes most refusals quick.
data Candidate { diary: Size, distance: Int, suspects: List<Size> = [] }

fn nearest_first(ahead: Forecast, wish: Wish) -> List<Candidate> {
  var candidates = List<Candidate>()
  for at, diary in ahead.diaries {
    if wish.engineer is some(wanted) and wanted != diary.agenda.engineer { continue }
    if not diary.knows(wish.model) { continue }
    distance = ahead.travel.between(diary.agenda.base, wish.site.place) else continue
    candidates.push(Candidate { diary: at, distance })
  }

  candidates.sorted_by(candidate => candidate.distance)
}

fn Candidate.offer_on(edit self, ahead: Forecast, wish: Wish, date: time.Date) -> Offer? {
  diary = ahead.diaries[@diary]
  clocks = duty.stored_zone(diary.agenda.zone)
  first = duty.minute_at(clocks, date, wish.earliest)
  last = duty.minute_at(clocks, date, wish.latest)
  for from in first..=last by minutes_between_starts {
    span = Span { from, until: from + wish.minutes }
    stop = Stop { visit: "offered", site: wish.site, span, pack_up: wish.pack_up }
    booked = booking.fit_in(ahead, diary, wish.model, stop) catch _ { continue }
    if @is_harmless(ahead, booked) { return Offer { date, engineer: diary.agenda.engineer, span } }
  }

  none
}

fn Candidate.is_harmless(edit self, ahead: Forecast, booked: Change) -> Bool {
  if @suspects.any(at => not booked.harm_to(ahead, ahead.needs[at]).is_empty()) { return false }
  harmed =
    ahead.needs.find_where(need => not booked.harm_to(ahead, need).is_empty()) else return true
  @suspects.push(harmed)
  false
}
