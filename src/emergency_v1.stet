// An emergency as it was stored before an Assignment held a whole Plan. Such rows are converted as
// they're read, so no other code sees these types.
part of emergency

// The oldest rows lack the fields that have defaults. Some have a later plan written over the
// first, with its trip in `latest_trip`.
data AssignmentV1 {
  engineer: Text,
  trip: Trip,
  during: Text?,
  follows: Text?,
  abandoned: Text?,
  sent: Int? = none,
  turn: Int? = none,
  origin: Id? = none,
  breaks_off: Bool = false,
  latest_trip: Trip? = none,
  counts_from: Int? = none,
  is_named: Bool = false,
  via: List<Id> = [],
}

fn AssignmentV1.upgraded(self, reported: Int) -> Assignment {
  sent = @sent else reported
  plan = Plan {
    trip: @latest_trip else @trip,
    sent,
    turn: @turn else @trip.leaves,
    origin: @origin,
    via: @via,
    during: @during else @abandoned,
    breaks_off: @breaks_off or @abandoned is not none,
    follows: @follows,
    counts_from: @counts_from else min(sent, @trip.arrives),
    agreed: @trip.leaves,  // They were on duty or named then, and the oldest rows don't say which.
  }

  Assignment { engineer: @engineer, is_named: @is_named, trip: @trip, abandoned: @abandoned, plan }
}

type AnswerV1 = sent(AssignmentV1) | nobody(Unanswered)

data EmergencyV1 {
  factory: Id,
  model: Id,
  reported: Int,
  repair: RepairMinutes,
  promised_by: Int? = none,
  answer: AnswerV1 = :nobody(:nobody_can_go),
  exposed: List<Exposure> = [],
  revisions: List<Revision> = [],
  closed: Int? = none,
  was_called_off: Bool = false,
  exposed_is_partial: Bool = false,
}

pub EmergencyV1 is store.Row

fn EmergencyV1.upgraded(take self) -> Emergency {
  answer: Answer = match @answer {
    :sent(assignment) => :sent(assignment.upgraded(@reported))
    :nobody(why) => :nobody(why)
  }

  Emergency {
    factory: @factory,
    model: @model,
    reported: @reported,
    repair: @repair,
    promised_by: @promised_by,
    answer,
    exposed: take @exposed,
    revisions: take @revisions,
    closed: @closed,
    was_called_off: @was_called_off,
    exposed_is_partial: @exposed_is_partial,
  }
}
