# Reviews

## 2027-01-09, of 971fb51

Times are UTC, in March 2027. Unless a case says otherwise, Ada knows tx5, the only model, and is always
on duty. Her base is ulm, 120 minutes from bonn and 60 from graz, and bonn is 180 from graz. The press,
in bonn, is promised 240 minutes, and the mill, in graz, 1,440. A repair takes 240 minutes.

### What I tried
- On the built server: strangers, a removed coordinator, reused idempotency keys, 20 reports at once, a
  kill and a restart, odd times, zones and fields, a 58 MB emergency, and 2,000 places. All were right.
- On a copy whose only change was a clock that I could set: three visits a day in the largest company,
  and about 22,000 random runs of bookings, extensions, callouts, estimates, closings and suggestions,
  with leave, named engineers, and missing or changed travel times. None got a 500, an offer that
  couldn't be booked, a wrong list of exposures or an impossible journey. They led to bug 1.

### Bugs
Both were seen in the program as it's committed.

**1. A late callout drops out of `callouts_at_risk`, and is shown as answered in time.** Ada is on duty
from 08:00 to 17:00. On the 1st the press breaks down at 16:00, and she gets there at 18:00. At 19:00 it
breaks down again, which is `promised_by` 23:00. That one is `expected` at 10:00 on the 2nd, and is
listed as `late`. At 19:30 the first repair's estimate becomes 1,000 minutes.
- Right: the second is `expected` at 08:00 on the 2nd, and is still `late`. She's there off duty, so
  NOTES.md has it answered when her shift or its own repair begins, and rule 9 keeps it listed. The
  program gives just that if the estimate is changed before the second report.
- Seen: `expected` becomes 19:00 on the 1st, which is in the past, and `callouts_at_risk` is empty. It's
  still so at 01:00, after the promise has been missed. If the first is closed then, `expected` goes back
  to 10:00 on the 2nd, and it's `late` again.
- It needs no estimate. If the first repair is just left open, the same shows at 07:30 on the 2nd.

**2. Suggestions time out in a company of nine engineers and three factories.** Beside the press there
are two factories with no contract, one in ulm and one in oslo, which is 600 minutes from ulm and 700
from bonn. Eight more engineers are based in ulm, on duty from 08:00 to 17:00. On each of the next ten
days, each has eight one-hour visits in oslo, from 08:00 until 16:00, which can't be abandoned. Ada is
named for a repair of 10,080 minutes in ulm, and its suggestions are asked for.
- Right: advice within seconds, as SPEC.md has it suggest which visits to postpone. README.md names
  such limits only for the largest company.
- Seen: 504 after 30 s. With one, three and five of those engineers it took 2, 12 and 22 s. With five,
  and oslo only 400 minutes away, it took 0.6 s.

### For the owner to decide
Each follows README.md or NOTES.md, but could hurt a user. I saw 7 on the built server, and the rest on
the copy with a clock.
1. **A booking or an extension can rest on a colleague's repair estimate.** Ben is based 300 minutes from
   everywhere. Ada's visit at the mill on the 2nd, from 09:00 until 10:00, can't be abandoned, and
   extending it until 15:00 gets `would_expose`. At 09:00 on the 1st Ben is named for 2,000 minutes at
   the press, and the extension then gets 200. His repair is closed at 15:00, and the press is exposed on
   the 2nd from 09:01 until 14:00. Only `/coverage` shows it. Should such cover count, or closing warn?
2. **A visit that's lost to sick leave can't be moved once its start has passed.** Ada's visit from the
   2nd at 09:00 until the 5th at 17:00 can't be abandoned. At 07:00 on the 2nd she's given leave for that
   day and the next. At 09:05, postponing or canceling gets `cannot_abandon`, though she never went. If
   the leave takes all of it, it ends as `booked`, isn't listed as `missed`, and can't be rebooked.
3. **Sending someone else restarts the promise.** The press breaks down at 09:00, and is due at 13:00. At
   10:30 it's closed and reported again, naming Ben, who is in graz. He arrives at 13:30, and both
   records say `in_time`.
4. **A new travel time can make a callout late with no warning,** against rule 9. Ada works from 08:00 to
   17:00, and the mill breaks down at 20:00. Ulm to graz then becomes 900 minutes, so she'd be three hours
   late. `expected` stays 09:00, and nothing is listed. README.md gives this as a limit for now.
5. **Calling off leave doesn't free an engineer whose callout was waiting for it to end.** Ada is on leave
   until the 6th, so a breakdown of the mill on the 1st waits until then. Her leave is removed. The mill
   still waits, and a new breakdown of the press is given 08:00 on the 6th, while she's idle at her base.
6. **One minute on site counts as attending.** A callout gets her to a visit from 09:00 until 17:00 at
   16:59. From 17:00 it's on no list, and postponing it gets `already_over`.
7. **A visit can't be extended in its last minute,** since the present time is rounded up. With 56 s left
   it got `already_over`. So the ticket's case 4, at 11:59, works only at 11:59:00 exactly.

I couldn't bring about two gaps that NOTES.md names: a callout that waits for packing up once another is
closed, and one that loses its only known way.

## 2027-01-09, of 8c527e3

A second look at the same code, where the review above didn't go. The times and the company are as there.

### What I tried
- On the built server: long visits, data saved by two earlier versions, a journal cut short, a travel
  time between every two of 2,000 places, 200 holidays in every contract, paging, and misspelled reports.
- On a copy whose only change was a clock that I could set: shifts in 13 time zones up to the year 2150,
  against Python's zoneinfo, and a queue of 300 callouts. Then 10,000 random runs, with 29-day visits,
  factories that share a place, rebooking, and following the advice. They compared each reply's
  `exposed` with `/coverage` before and after, and led to bug 3.

### Bugs
All three were seen in the program as it's committed: 2 on the built server, and 1 and 3 in scenes.

**1. A postponed visit keeps its engineer at the factory until it would have started.** The only factory
is the yard, in oslo, which is 600 minutes from ulm and is promised 240. Ada has two visits there, from
09:00 until 16:00 on the 2nd and on the 3rd. At 16:05 on the 2nd, the second is postponed.
- Right: she goes home. NOTES.md has her finish the trip first, but this one takes no time. So the yard
  is exposed from then on, and she gets to a breakdown at 08:00 on the 3rd at 18:00. The program gives
  that if the visit is postponed five minutes sooner.
- Seen: the reply and `/coverage` have the yard covered until 09:01 on the 3rd. The breakdown at 08:00 is
  told that she `arrives` at 08:00, which is ten hours too soon.
- Rebooking the visit for 08:00 until 15:00 on the 3rd gets `busy`, though she has no other work. That
  too works if it was postponed at 16:00.

**2. A long visit is listed as `off_duty`, though its engineer is always on duty.** Ben is based in bonn,
and is always on duty too. Ada is booked for an installation at the mill, from the 2nd at 09:00 until
the 27th at 17:00. Nothing else happens.
- Right: `visits_at_risk` is empty, since nothing has come in the way of the visit.
- Seen: `/coverage` lists it as `off_duty` from the 1st until the 8th, and from the 20th until the 27th.
  From the 10th until the 17th, or the 1st until the 28th, it doesn't. The default week shows it too, and
  a visit of 17 days is enough if one day is asked for. A coordinator could postpone it for nothing.

**3. The advice leaves out part of what following it exposes.** Here ulm is 300 minutes from bonn and 200
from graz, and bonn is 120 from graz. Ben is based in ulm too, and is always on duty. Ada's visit at the
mill on the 2nd, from 13:00 until 23:00, can't be abandoned. The press breaks down at 09:00 that day, she's
sent, and the advice is to postpone the visit.
- Right: `still_exposed` has the press from 18:01 until 23:01. README.md says that such a visit "may expose
  a factory, which the advice then lists", and `/coverage` has the press covered from 18:01 until 20:01.
- Seen: it's listed only from 20:01. Postponing the visit then replies with 18:01.

Bug 1 of the review above has two more triggers, which I saw on the copy with a clock. One is closing a
callout elsewhere that's queued between the two in that factory. The other is naming the engineer for a
third breakdown there.

### For the owner to decide
Each follows README.md or NOTES.md, but could hurt a user. I saw them on the copy with a clock.
1. **An emergency that nobody was sent to never shows in `/coverage`.** The press's report names `Ada`
   for `ada`, and gets 201 with `unknown_engineer`. A day later, 20 hours past its promise, she's still
   idle and all three lists are empty. Should it be listed as at risk?
2. **A second breakdown counts as answered behind a week's repair.** Ada begins 10,080 minutes at the
   mill at 10:00, and it breaks down again at 11:00. That goes to her, `arrives` at 11:00 and is
   `in_time`, while Ben is idle 60 minutes away.
3. **An installation is abandoned to save one minute.** Ada is a day into ten at the mill, with 30 minutes
   to pack up, when the press breaks down. Ben is idle 211 minutes from it, which is in time, but she
   takes 210 and is sent. Closing the report in the same minute leaves the installation `abandoned`.
4. **A model that's being installed isn't protected from later bookings.** Ben is based in bonn. Only Ada
   knows tx6, and is to install one at the press on the 2nd. A visit at the mill on the 4th that can't be
   abandoned is accepted for her. Adding tx6 to the press gets 204, and exposes it from 09:01 until 16:00.
