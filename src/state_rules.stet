// The rules that every change to the stored data has to pass.
part of state

// The rule about visits' terms, with no end moved either. Each change but an extension claims it.
pub spec fn State.keeps_visits_of(self, before: State) -> Bool {
  every id: Text {
    if before.visits.row(id) is some(was) {
      @visits.row(id) is some(kept)
        and kept.has_terms_of(was)
        and (was.status is :booked or kept.status is not :booked)
    }
  }
}

// The record of an emergency can only be added to.
fn keeps_record(was: Emergency, kept: Emergency) -> Bool {
  is_same_report =
    kept.factory == was.factory and kept.model == was.model and kept.reported == was.reported
  is_same_answer = match was.answer {
    :nobody(_) => true
    :sent(first) => kept.answer is :sent(still)
      and still.engineer == first.engineer
      and still.trip == first.trip
      and still.abandoned == first.abandoned
      and kept.promised_by == was.promised_by
      and kept.exposed == was.exposed
      and kept.exposed_is_partial == was.exposed_is_partial
  }

  is_same_report
    and is_same_answer
    and kept.revisions.first_items(was.revisions.size) == was.revisions
    and (was.closed is none or kept.closed == was.closed)
}

pub State is saved_state.Stored {
  keeps_members = true

  fn rules(before: State, after: State, edit tx: Tx) {
    // A new table won't compile until it's listed here.
    State { factories, engineers, places, visits, emergencies, new_plans: _ } = after

    is_alone = visits.all_changes(before.visits, (id, earlier, changed) => {
      visit = changed else return true

      // Packing up an abandoned visit may have run into the time that this one had already.
      added = Span { ..visit.planned, from: earlier?.planned.until else visit.planned.from }
      visit.status != :booked
        or added.is_empty()
        or after.stops(visit.engineer, added).all(stop => stop.visit == id)
    })

    tx.guard_rule("no engineer is booked for two visits at once", is_alone)

    // Otherwise a visit could get a new date or engineer without being judged as a booking.
    has_same_terms = visits.all_changes(before.visits, (_, earlier, later) => {
      was = earlier else return true
      kept = later else return false
      kept.is_extension_of(was)
        or (kept.has_terms_of(was) and (was.status is :booked or kept.status is not :booked))
    })

    kept_same_terms = tx.keeps_rule(
      "a visit keeps its terms but for a later end, and is booked only once",
      has_same_terms,
    )
    proved require kept_same_terms

    is_kept = emergencies.all_changes(before.emergencies, (_, earlier, later) => {
      was = earlier else return true
      kept = later else return false
      keeps_record(was, kept)
    })

    kept_is_kept =
      tx.keeps_rule("an emergency stays on record, with its arrival and what it exposed", is_kept)
    proved require kept_is_kept

    tx.guard_rule(
      "there are at most 1,000 factories",
      factories.size() <= 1_000,
      message: "There are too many factories.",
    )
    tx.guard_rule(
      "there are at most 200 engineers",
      engineers.size() <= 200,
      message: "There are too many engineers.",
    )
    tx.guard_rule(
      "there are at most 2,000 places",
      places.size() <= max_places,
      message: "There are too many places.",
    )
  }
}
