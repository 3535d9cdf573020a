import ./roster { Id }
import ./worlds { agenda, stop, told, world }

fn breakdown_at(place: Id) -> Breakdown {
  Breakdown { emergency: place, site: worlds.site(place), repair: 200 }
}

fn call(ahead: Forecast, place: Id) -> Sending {
  send_soonest(ahead, breakdown_at(place), "tx5") else panic("nobody was sent")
}

// The forecast at a later time, in a world with one engineer.
fn later(ahead: Forecast, sent: Sending, now: Int) -> Forecast {
  Forecast { ..copy ahead, now, diaries: [Diary(ahead.travel, sent.change.after.agenda, now)] }
}

test "the soonest engineer goes, even if that exposes another factory" {
  ahead = world([("kiel", 560), ("bonn", 240)], [agenda("ada", "bonn"), agenda("bo", "graz")])
  sent = call(ahead, "ulm")
  expect sent.engineer == "bo" and sent.callout.plan.trip == Trip { leaves: 100, arrives: 160 }
  expect told(sent.change.exposures(ahead)) == "kiel 100..400"
}

test "an engineer packs up, or else finishes the visit first" {
  loose = call(world([], [agenda("ada", "ulm", [stop("ulm", 50, 400, 30)])]), "graz")
  expect loose.callout.plan.trip.arrives == 190
    and loose.abandoned?.span == Span { from: 50, until: 130 }

  // Packing up may be no quicker than finishing.
  pack_up = each(none, some(300))
  finished = call(world([], [agenda("ada", "ulm", [stop("ulm", 50, 400, pack_up)])]), "graz")
  expect finished.callout.plan.trip.arrives == 460 and finished.abandoned is none
  expect finished.change.after.route.late.is_empty()
}

test "a second breakdown waits for the first repair, however long that takes" {
  ahead = world([], [agenda("ada", "ulm")])
  second = call(later(ahead, call(ahead, "graz"), 110), "bonn")
  expect second.callout.plan.trip == Trip { leaves: 360, arrives: 520 }

  // At 400 the first is still open, so it's taken to end at 460, and the second at 820.
  expect call(later(ahead, second, 400), "ulm").callout.plan.trip
    == Trip { leaves: 820, arrives: 920 }

  // If it's closed at 200 instead, she goes straight on.
  var early = copy second.change.after.agenda
  early.callouts[0].closed = 200
  expect Diary(ahead.travel, early, 200).route.repairs[1].ends == 560
}

test "a breakdown beside a visit is answered at once, and doesn't free the engineer from it" {
  ahead = world([], [agenda("ada", "ulm", [stop("ulm", 50, 900)])])
  sent = call(ahead, "ulm")
  expect sent.callout.plan.trip.arrives == 100 and sent.abandoned is none
  expect call(later(ahead, sent, 110), "graz").callout.plan.trip.leaves == 900
}

test "an engineer who is off duty goes only if they're named" {
  ahead = world([], [Agenda { ..agenda("ada", "ulm"), on_duty: [] }])
  expect send_soonest(ahead, breakdown_at("graz"), "tx5") is none
  named = send_named(ahead, ahead.diaries[0], breakdown_at("graz"))
  expect named is some(sent) and sent.callout.plan.trip.arrives == 160
}
