// Dates on which a visit would preserve every promise.
import error
import json { Json }
import time { Timestamp }
import server/http { Request, SignedIn }
import server/verbs { Verbs }
import ../dates { Offer, Wish }
import ../duty { ClockTime }
import ../itinerary { PackUp }
import ../loading
import ../roster { Id }
import ../schedule
import ../spans { Span, minutes_per_day }
import ../state { database }
import ../visit { Kind, longest_visit }
import ./wire { Period }

pub fn add_routes(edit router: http.Router<Text>) { router.read("GET /offers", list) }

fn o_clock(hour: Int) -> ClockTime { time.TimeOfDay.of(hour, 0, 0) else panic("not an hour") }

type Length = Int where 1 <= it <= longest_visit
type DayCount = Int where 1 <= it <= 31
type FirstDate = time.Date where 1971 <= it.year <= 2198, "must be in the years 1971 to 2198"

data Wanted is http.Query {
  kind: Kind = :routine,
  factory: Id,
  model: Id,
  minutes: Length,
  can_abandon: Bool = false,
  pack_up_minutes: PackUp?,
  engineer: Text?,
  from: FirstDate?,
  days: DayCount = 14,
  earliest: ClockTime = o_clock(8),
  latest: ClockTime = o_clock(16),
  limit: DayCount = 5,
}

data OfferView { date: time.Date, engineer: Text, from: Timestamp, until: Timestamp }
data Offers is Json { offers: List<OfferView> }

fn view(offer: Offer) -> OfferView {
  Period { from, until } = wire.period_of(offer.span)
  OfferView { date: offer.date, engineer: offer.engineer, from, until }
}

fn list(_: SignedIn<Text>, request: Request, wanted: Wanted) -> Offers {
  Wanted { factory, model, minutes, engineer, earliest, latest, .. } = wanted
  error.check(earliest <= latest, "earliest can't be after latest")
  pack_up = wire.pack_up_of(wanted.can_abandon, wanted.pack_up_minutes)
  now = Clock.now()
  first = wanted.from else time.date(now)
  days = first.through(duty.days_after(first, wanted.days - 1))

  // The extra day at each end allows for any time zone.
  midnight = duty.minute_of(first.start_of_day())
  span = Span {
    from: midnight - minutes_per_day,
    until: midnight + (wanted.days + 1) * minutes_per_day + minutes,
  }

  database.read(request, state => {
    schedule.check_laser(state, factory, model, wanted.kind)
    if engineer is some(id) { schedule.check_engineer(state, id) }
    wish = Wish { site: state.site(factory), model, minutes, pack_up, engineer, earliest, latest }
    found =
      dates.find(loading.forecast_for(state, duty.minute_of(now), span), wish, days, wanted.limit)
    Offers { offers: found.map(view) }
  })
}
