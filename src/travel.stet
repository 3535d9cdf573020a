// Travel times between places. Each is the same in both directions, and is never removed.
import ./spans { minutes_per_day }

pub const longest_leg = 2 * minutes_per_day
pub type LegMinutes = Int where 0 <= it <= longest_leg

// Places are numbered as they're first named. `minutes` has the times to the earlier places, by
// their numbers. One check can look up millions, which is too many for a stored row per leg.
pub data Place { number: Size, minutes: List<LegMinutes?> = [] }

pub data Travel { places: Map<Text, Place> }

pub fn Travel.new() -> Travel { Travel { places: Map() } }

pub fn Travel.set(edit self, a: Str, b: Str, minutes: LegMinutes) {
  require a != b

  (of_a, of_b) = (@number(a), @number(b))
  edit later = @places.get(if of_a > of_b { a } else { b }) else panic("it has just been added")
  later.minutes.grow_to(min(of_a, of_b) + 1, none)
  later.minutes[min(of_a, of_b)] = minutes
}

fn Travel.number(edit self, name: Str) -> Size {
  next = @places.size
  @places.get_or_insert(name, Place { number: next }).number
}

// Returns none if nobody has given a time. It isn't guessed from other legs.
pub fn Travel.between(self, a: Str, b: Str) -> LegMinutes? {
  if a == b { return 0 }
  from = try @places.get(a)
  to = try @places.get(b)
  if from.number > to.number {
    try from.minutes.get(to.number)
  } else {
    try to.minutes.get(from.number)
  }
}
