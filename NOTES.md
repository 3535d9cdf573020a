# Notes

## Rules that must always hold
1. No booking or extension leaves my factory without an engineer who is trained on my laser and can
   get here by the deadline, whenever it breaks down.
2. Response time counts waiting for duty, packing up and travel, and nobody is counted on to leave
   a visit that can't be abandoned, or to get anywhere sooner than packing up and travel allow.
3. A visit, or more time for one, goes only to an engineer who is trained, on duty and able to get
   there. Nobody is booked in two places at once.
4. A date that I'm offered can be booked, if nothing has changed since.
5. An emergency is always recorded, and names exactly the factories that it leaves exposed. That
   record is never lost.
6. Postponing visits to restore cover, as suggested, does restore some, and exposes nobody else.
7. An emergency never lists my factory as exposed for a minute when an engineer who is trained on my
   laser is on duty and working in it.
8. A real breakdown gets the response that coverage counted on.
9. An open callout that's going to miss its promise, going by `expected`, is always in
   `callouts_at_risk`.
10. Bringing a callout forward delays no other, and that comes first. When a repair ends early, the
    next breakdown waits no longer than a new report would, except that it keeps its turn where
    that report would go ahead of another callout.
11. My breakdown is due exactly when my promised minutes of cover have run out, or at my limit if
    that's sooner. If I have no `cover`, every minute counts. Bookings, coverage and the emergency's
    record all use that one deadline.
12. An extended visit is the same visit with a later end, and reach, offers, bookings and new
    emergencies all go by that end.
13. Nobody is counted on to wait around for a visit that has been called off.
14. A visit has the same reason to be at risk, or none, in every period that overlaps it.

## Other rules that a user would notice

### Time and deadlines
- The present time is rounded up to a whole minute.
- A shift of duty or cover whose `until` isn't later than its `from` ends on the next day. A time that
  the clocks repeat or skip is read as the later choice. Each minute that really passes counts once,
  even where shifts overlap.
- If a promise's minutes run out just at closing time, it's due then, and not at the next opening.
- Hours of cover only stop the clock. A breakdown can happen outside them, so an exposure may run
  through a night or a weekend, and an engineer may arrive or be booked outside them.
- "Would wait longer", an engineer's `response_minutes` and an offer's `minutes` are in elapsed time.
- An emergency's `promised_by` is counted from the report, by the contract as it stood at the latest
  try to send someone.
- A null `holidays` or `at_most_minutes` is read as one that's left out.

### Reach
- Cover is for the next single breakdown. One engineer may be the cover for several factories.
- A trip and a repair may run past the end of the engineer's shift.
- Engineers wait at their base and leave just in time for a visit, even before their shift. They go
  home between visits if there's time, and otherwise straight on. These drives may fall in leave.
- On the road they carry on or turn back. Their position isn't tracked, so the worst point is assumed.
- Someone who is on duty and working at a factory is in reach of it at once, whatever the work, and
  even with callouts waiting. That runs from when they get there until they stop work to pack up or
  leave for the next callout. A visit that they finish counts as work to its end.
- Travel takes the same time both ways. With no time given, one place is out of reach of the other.
  Between two jobs, or on a trip that's timed again, the engineer then goes by way of their base, and
  an unknown leg to or from the base takes two days.
- A change to factories, engineers or travel times is never refused for what it exposes, and nor is
  postponing or canceling. Nothing is deleted, so give a leaver no duty hours.

### Visits
- A visit is refused for cover only if a factory would be out of reach and would wait longer than
  without it. An installation is judged in the same way, but may be for a model that the factory lacks.
- A visit has one engineer, and may span nights, as may time that's added to it. It ends on time, and
  its end includes packing up.
- Offers go by the engineer's clocks, though the default first date is today's in UTC.
- A missed visit stays `booked` until it's postponed or canceled. One that a repair in the same factory
  takes all of is missed, unless the engineer had begun it.
- An engineer who is on the way to a visit that's stopped finishes only the drive itself, and then goes
  home. The drive ends its travel time from now, or when they were to arrive if that's sooner. Within
  one place it takes no time.

### Extensions
- An extension can't be forced, even on the day and with the engineer on site.
- Only the added time is judged. A visit that's at risk for something in its earlier part, such as
  leave or a late start, can be extended, and stays at risk.
- The added time may be spent on a repair in that factory. A visit that a callout elsewhere would make
  the engineer miss altogether is `busy`.
- So is time that's added ahead of a callout that they're to leave the factory for, even one that would
  still be in time, or that would make them later for another visit. It makes no difference whether the
  visit can be abandoned.
- A repair may end early. So if one in the same factory is to end after the visit's present end, the
  added time also has to expose nobody with that engineer's callouts left out.
- `no_travel_time` is only for a visit that has yet to start.
- `wrong_status` and then `already_over` come before the 400 for an end that's too early or too late.

### Sending an engineer
- Any well-formed report is recorded, even for an unknown factory, model or engineer.
- The soonest trained engineer is sent however late they'd be, if they can leave within a week. One who
  is named goes whatever their training, duty or leave, but keeps to their queue, and finishes any visit
  that can't be abandoned. Naming them doesn't keep the callout out of `callouts_at_risk`.
- An engineer is held until the emergency is closed. Past its estimate, it's always taken to need one
  more hour.
- Suggestions cover all of that engineer's open callouts, and whatever those listed as exposed, for as
  long as nobody is in reach of it. They prefer routine visits to installations, and then the most
  minutes restored.

### The queue
- A new callout joins the end of the engineer's queue, unless it's at a factory that they're in reach
  of by working there. Then it's repaired before they leave, after any other repairs there, and the
  callouts behind it move later if that keeps them.
- A callout that follows a repair does so whenever that ends, even after their shift. Any other keeps
  its start unless it's brought forward, and they pass over any visit that would keep them from it. If
  an overrun has them go straight on to it, and another is queued behind on that basis, it follows the
  repair from then on.
- They start for a second breakdown in a factory when they start for the first. If they were named for
  it, it's answered once they're there, even off duty. The order of the reports, estimates and closings
  makes no difference to when it's answered.
- When a repair is closed or shortened, the callout behind it gets the engineer as soon as a new
  report would, if that's sooner, and may have them abandon a visit. The same goes for each callout
  behind one that now ends earlier. One that then comes straight after a repair follows it from then
  on, as does one that was to be early by going straight on from it.
- A change to their leave, duty hours or time zone brings their waiting callouts forward by the same
  rules. It never makes one later, or alters an answer that's past. If their base changes too, that
  goes first.

### Callouts and visits
- A repair beside a visit doesn't free them from it. They still finish the visit, or pack up after
  the repair if the next callout breaks it off.
- A visit that falls due during a repair in the same factory hasn't begun, so a callout that follows
  takes them at once. While a callout waits, they take the visit up if they can still get away in
  time, and then have to pack up or finish it, even if it's postponed or canceled. A callout in the
  same factory never stops them taking it up.
- If the quickest way to a breakdown begins after a later visit, as when there's no travel time from
  that factory, they do the visit first. No new visit is booked ahead of a callout.
- A visit that they break off becomes `abandoned` at once, and stays so after a false alarm, even
  one that's closed before they stop work. Later visits that they can't get to stay booked, and are
  flagged and suggested for postponing. Until then they're taken to attend whatever is left of each,
  and a new visit has to leave time to travel to and from each, even one that they'd miss altogether.

### Closing an emergency before the engineer gets there
- If it's closed before they've finished packing up, they never set off. If it's closed on the way,
  they count from that minute as on that road, and finish the trip unless they're sent elsewhere.
  So do they if they were waiting to go, and would otherwise have left for a visit by then. If they
  have had to start out already, as when the trip was to begin at a visit that has since been
  postponed, they finish it before they can be sent elsewhere.
- The callout that was waiting behind it then takes its place, from the road or by finishing the
  trip, whichever is sooner. One that was waiting for their next shift does so only if they're on
  duty. One in the same factory is never later than the closed one would have been. If travel times
  are missing, they may still drive through the closed one's factory.

### A new travel time, base or place
- They have started for a callout from the very minute when they were to pack up or leave.
- For one that they haven't, they start when they were to, or once they're free if that's later, and
  the trip takes the new time, longer or shorter. Callouts that follow its repair move with it, and no
  other is brought forward.
- If the trip was to begin at a visit or on the road to one, they may leave earlier for that visit. If
  it's too late for that, they pass it over.
