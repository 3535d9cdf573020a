// A breakdown, as it's stored.
import server/store
import ./forecast { Exposure }
import ./queue { Plan }
import ./reach { Trip }
import ./roster { Id }
import ./spans { minutes_per_day }

pub type RepairMinutes = Int where 1 <= it <= 7 * minutes_per_day

// What was decided when the engineer was sent. `abandoned` is a visit's id, and the other fields
// are as in a Plan. Older rows lack those that have defaults, or have a later plan written over
// them, with its trip in `latest_trip`.
pub data Assignment {
  engineer: Text,
  trip: Trip,
  during: Text?,
  follows: Text?,
  abandoned: Text?,
  sent: Int? = none,
  turn: Int? = none,
  origin: Id? = none,
  breaks_off: Bool = false,
  latest_trip: Trip? = none,
  counts_from: Int? = none,
  is_named: Bool = false,
  via: List<Id> = [],
}

pub fn Assignment.plan(self, reported: Int) -> Plan {
  Plan {
    trip: @latest_trip else @trip,
    sent: @sent else reported,
    turn: @turn else @trip.leaves,
    origin: @origin,
    via: @via,
    during: @during else @abandoned,
    breaks_off: @breaks_off or @abandoned is not none,
    follows: @follows,
    counts_from: @counts_from else min(@sent else reported, @trip.arrives),
    agreed: @trip.leaves,  // They were on duty or named then, and older rows don't say which.
  }
}

pub type Unanswered = unknown_factory | unknown_engineer | nobody_can_go
pub type Answer = sent(Assignment) | nobody(Unanswered)

// A new estimate of the repair, and what that exposed in its turn.
pub data Revision { at: Int, repair: RepairMinutes, exposed: List<Exposure> }

pub data Emergency {
  factory: Id,
  model: Id,
  reported: Int,
  repair: RepairMinutes,
  promised_by: Int? = none,
  answer: Answer = :nobody(:nobody_can_go),
  exposed: List<Exposure> = [],
  revisions: List<Revision> = [],
  closed: Int? = none,
  was_called_off: Bool = false,      // It was closed before the engineer set off.
  exposed_is_partial: Bool = false,  // It has only the earliest for each factory and model.
}

pub fn Emergency.all_exposed(self) -> List<Exposure> {
  @exposed + @revisions.flat_map(revision => revision.exposed)
}

pub data EmergencyIndexes { diary: store.Index<(Text, Int)> }

// An open emergency stays in its engineer's diary, however long ago it should have ended.
pub EmergencyIndexes is store.Indexes<Text, Emergency> {
  fn add_keys(edit self, _id: Text, emergency: Emergency) {
    if emergency.answer is :sent(assignment) and not emergency.was_called_off {
      @diary.add((assignment.engineer, emergency.closed else Int.max_value()))
    }
  }
}
