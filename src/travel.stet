// Travel times between places. Each is the same in both directions, and is never removed.
import server/store
import ./spans { minutes_per_day }

pub const longest_leg = 2 * minutes_per_day
pub type LegMinutes = Int where 0 <= it <= longest_leg

// A key has its two places in alphabetical order.
pub type Travel { legs: store.Table<(Text, Text), LegMinutes> = store.Table() }
pub Travel is store.Tables

pub fn Travel.new() -> Travel { Travel {} }

pub fn Travel.size(self) -> Int { @legs.size() }

fn key(a: Str, b: Str) -> (Text, Text) {
  if a < b { (a, b) } else { (b, a) }
}

pub fn Travel.set(edit self, a: Str, b: Str, minutes: LegMinutes) {
  require a != b

  @legs.put(key(a, b), minutes)
}

// Returns none if nobody has given a time. It isn't guessed from other legs.
pub fn Travel.between(self, a: Str, b: Str) -> LegMinutes? {
  if a == b { 0 } else { @legs.get(key(a, b)) }
}
