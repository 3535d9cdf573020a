// What coordinators tell the service about the world.
import ./contract_clock { ContractClock, Promise, round_the_clock }
import ./duty { Shift }
import ./spans { Span, includes }
import ./stopwatch { Stopwatch }

const id_characters = ascii_set("abcdefghijklmnopqrstuvwxyz0123456789-_")

// Names a factory, an engineer, a place or a laser model. There are no capitals, so that "TX-5" and
// "tx-5" can't be taken for two models.
pub type Id = Text
  where 1 <= it.size <= 40 and it.bytes.all(byte => id_characters.has(byte)),
    "must be 1 to 40 lower-case letters, digits, hyphens or underscores"

pub type InstalledModels = List<Id> where it.size <= 10

pub type CoverHours = List<Shift> where 1 <= it.size <= 28

// When a contract's clock runs, by the clocks of `zone`. `at_most` is in elapsed minutes.
pub data Cover { zone: Text, hours: CoverHours, holidays: List<Span>, at_most: Promise }

// A factory without a contract has no `response_minutes`. Without `cover`, every minute counts.
pub data Factory {
  place: Id,
  models: InstalledModels,
  response_minutes: Promise?,
  cover: Cover? = none,
}

// The clock is right for deadlines within `horizon`. Outside that it never stops.
pub fn Factory.clock(self, horizon: Span) -> ContractClock? {
  claim result?.minutes == @response_minutes

  // Rule 11 of NOTES.md.
  claim if result is some(clock) and @cover is none {
    every breakdown: Int { clock.deadline(breakdown) == breakdown + clock.minutes }
  }

  claim if result is some(clock) and @cover is some(cover) {
    closed = duty.time_off(cover.hours, duty.stored_zone(cover.zone), horizon)
    clock.at_most == cover.at_most and every minute: Int {
      clock.cover.is_paused(minute)
        == (horizon.has(minute) and (includes(closed, minute) or includes(cover.holidays, minute)))
    }
  }

  minutes = try @response_minutes
  cover = @cover else return round_the_clock(minutes)
  paused = spans.outside(horizon, time_on(cover.hours, cover.zone, cover.holidays, horizon))
  ContractClock { minutes, at_most: cover.at_most, cover: Frozen.of(Stopwatch(paused)) }
}

pub type Training = List<Id> where it.size <= 100
pub type Shifts = List<Shift> where it.size <= 28

// `shifts` are the hours in which they can be sent somewhere, by the clocks of `zone`.
pub data Engineer { base: Id, models: Training, zone: Text, shifts: Shifts, leave: List<Span> }

pub fn Engineer.on_duty(self, horizon: Span) -> List<Span> {
  claim if not horizon.is_empty() { spans.are_in_order(result) }
  claim every minute: Int {
    if includes(@leave, minute) { not includes(result, minute) }
  }

  time_on(@shifts, @zone, @leave, horizon)
}

fn time_on(shifts: [Shift], zone: Str, away: [Span], horizon: Span) -> List<Span> {
  spans.outside(horizon, duty.time_off(shifts, duty.stored_zone(zone), horizon) + away)
}
