// A breakdown, as it's stored.
part emergency_v1

import server/store
import ./forecast { Exposure }
import ./queue { Plan }
import ./reach { Trip }
import ./roster { Id }
import ./spans { minutes_per_day }

pub type RepairMinutes = Int where 1 <= it <= 7 * minutes_per_day

// What was decided when the engineer was sent. `trip` is what the factory was told, and `abandoned`
// is a visit's id. `plan` holds until there's one in `State.new_plans`.
pub data Assignment { engineer: Text, is_named: Bool, trip: Trip, abandoned: Text?, plan: Plan }

pub fn Assignment.is_in_time(self, promised_by: Int?) -> Bool {
  not (promised_by is some(due) and @trip.arrives > due)
}

pub type Unanswered = unknown_factory | unknown_engineer | nobody_can_go
pub type Answer = sent(Assignment) | nobody(Unanswered)

// A new estimate of the repair, and what that exposed in its turn.
pub data Revision { at: Int, repair: RepairMinutes, exposed: List<Exposure> }

pub data Emergency {
  factory: Id,
  model: Id,
  reported: Int,
  repair: RepairMinutes,
  promised_by: Int? = none,
  answer: Answer = :nobody(:nobody_can_go),
  exposed: List<Exposure> = [],
  revisions: List<Revision> = [],
  closed: Int? = none,
  was_called_off: Bool = false,      // It was closed before the engineer set off.
  exposed_is_partial: Bool = false,  // It has only the earliest for each factory and model.
}

pub Emergency is store.Row {
  version = 2
  fn upgrade(take old: EmergencyV1) -> Emergency { old.upgraded() }
}

pub fn Emergency.all_exposed(self) -> List<Exposure> {
  @exposed + @revisions.flat_map(revision => revision.exposed)
}

// An open emergency stays in its engineer's diary, however long ago it should have ended. A closed
// one is found by its engineer and its time of closing.
pub data EmergencyIndexes { open: store.Index<Text>, closed: store.Index<(Text, Int)> }

pub EmergencyIndexes is store.Indexes<Text, Emergency> {
  fn add_keys(edit self, _id: Text, emergency: Emergency) {
    :sent(assignment) = emergency.answer else return
    if emergency.was_called_off { return }
    match emergency.closed {
      none => @open.add(assignment.engineer)
      some(minute) => @closed.add((assignment.engineer, minute))
    }
  }
}
