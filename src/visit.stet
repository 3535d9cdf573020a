// An installation or a routine visit, as it's stored.
import server/store
import ./itinerary { PackUp }
import ./roster { Id }
import ./spans { Span, minutes_per_day }

pub const longest_visit = 30 * minutes_per_day

pub type VisitSpan = Span where 0 <= it.from < it.until and it.until - it.from <= longest_visit
pub type Kind = routine | installation

// A visit stays `booked` once it's over. One that's `postponed` or `abandoned` still needs a date,
// and becomes `rebooked` when a new visit takes its place.
pub type Status = booked | postponed | abandoned | rebooked | canceled

pub fn Status.needs_date(self) -> Bool { self is :postponed | :abandoned }

// `on_site` is the time that it takes up in the engineer's diary. `was_missed` is set only when the
// diary may cease to show that, so ask src/missed.stet.
pub data Visit {
  factory: Id,
  model: Id,
  kind: Kind,
  engineer: Text,
  planned: VisitSpan,
  pack_up: PackUp?,
  status: Status,
  on_site: Span?,
  was_missed: Bool = false,
} where status != :booked or on_site == some(planned)

pub fn Visit.has_terms_of(self, other: Visit) -> Bool {
  // A new field won't compile until it's listed here.
  Visit { factory, model, kind, engineer, planned, pack_up, status: _, on_site: _, was_missed: _ } =
    other
  @factory == factory
    and @model == model
    and @kind == kind
    and @engineer == engineer
    and @planned == planned
    and @pack_up == pack_up
}

// Whether it's the booked visit `other` with a later end, and is otherwise just the same.
pub fn Visit.is_extension_of(self, other: Visit) -> Bool {
  other.status is :booked
    and @planned.from == other.planned.from
    and @planned.until > other.planned.until
    and self == Visit { ..other, planned: @planned, on_site: @planned }
}

pub data VisitIndexes { start: store.Index<Int>, diary: store.Index<(Text, Int)> }

pub VisitIndexes is store.Indexes<Text, Visit> {
  fn add_keys(edit self, _id: Text, visit: Visit) {
    @start.add(visit.planned.from)
    if visit.on_site is some(span) { @diary.add((visit.engineer, span.until)) }
  }
}
