# Notes

## Open questions for the owner
- **Does a gap that is already there block every booking?** Here it doesn't. A visit is refused if a
  factory would be out of reach and would wait longer than without the visit. A gap that the visit
  has no part in refuses nothing. The same test says which factories an emergency leaves exposed.
- **Can an installation override a promise?** Here it can't. It's refused just as a routine visit is.
- **Do promises run at night and at weekends?** Here they do, and waiting for an engineer to come on
  duty counts as response time. So duty hours should include hours on call.
- **How many breakdowns at once must be covered?** Here, the next one. One engineer may be the cover
  for several factories.

## Rules that must always hold
1. No booking leaves my factory without an engineer who is trained on my laser and can get here in
   the time that I was promised, at any minute.
2. Response time counts waiting for duty, packing up and travel, and nobody is counted on to leave
   a visit that can't be abandoned.
3. A visit goes only to an engineer who is trained, on duty and able to get there. Nobody is booked
   in two places at once.
4. A date that I'm offered can be booked, if nothing has changed since.
5. An emergency is always recorded, with exactly the factories that it leaves exposed, and that
   record is never lost.
6. Postponing visits to restore cover, as suggested, does restore some, and exposes nobody else.
