// The exposures that are saved with an emergency. One change can write only so much.
import ./change { Change }
import ./forecast { Exposure, Forecast, Need }

pub const most_exposures = 500_000

pub data Listing { exposed: List<Exposure>, is_partial: Bool }

spec fn are_real(listed: [Exposure], change: Change, ahead: Forecast) -> Bool {
  every gap in listed {
    not gap.span.is_empty() and any need in ahead.needs {
      gap.is_of(need) and every minute: Int {
        if gap.span.has(minute) { change.exposes(ahead, need, minute) }
      }
    }
  }
}

// For each of `needs` that's exposed, `listed` has the minute when that begins.
spec fn has_earliest(listed: [Exposure], change: Change, ahead: Forecast, needs: [Need]) -> Bool {
  are_real(listed, change, ahead) and every need in needs {
    every minute: Int {
      if change.exposes(ahead, need, minute) {
        any gap in listed { gap.is_of(need) and gap.span.from <= minute }
      }
    }
  }
}

// It's partial exactly if the whole list would be longer than `limit`.
pub spec fn Listing.is_of(self, change: Change, ahead: Forecast, limit: Size) -> Bool {
  @is_partial == (ahead.needs.sum(need => change.harm_to(ahead, need).size) > limit)
    and if @is_partial {
      has_earliest(@exposed, change, ahead, ahead.needs) and @exposed.size <= ahead.needs.size
    } else {
      change.exposes_just(ahead, @exposed) and @exposed.size <= limit
    }
}

// The whole list may not fit in memory either, so it's worked out only as far as `limit`.
pub fn Listing.new(change: Change, ahead: Forecast, limit: Size) -> Listing {
  claim result.is_of(change, ahead, limit)

  var whole = List<Exposure>(), earliest = List<Exposure>(), count = 0
  for at, need in ahead.needs {
    invariant min(count, limit + 1)
      == min(ahead.needs[..at].sum(done => change.harm_to(ahead, done).size), limit + 1)
    invariant earliest.size <= at and (count > limit or whole.size == count)
    invariant has_earliest(earliest, change, ahead, ahead.needs[..at])
    invariant are_real(whole, change, ahead)
    invariant count > limit or every done in ahead.needs[..at] {
      every minute: Int {
        if change.exposes(ahead, done, minute) {
          any gap in whole { gap.is_of(done) and gap.span.has(minute) }
        }
      }
    }

    if count > limit {
      if change.first_harm(ahead, need) is some(gap) { earliest.push(need.exposure(gap)) }
      continue
    }

    gaps = change.harm_to(ahead, need)
    count += gaps.size
    if count <= limit { whole.append(need.exposures(gaps)) }
    if gaps.first() is some(gap) { earliest.push(need.exposure(gap)) }
  }

  if count <= limit {
    Listing { exposed: whole, is_partial: false }
  } else {
    Listing { exposed: earliest, is_partial: true }
  }
}
