// What coordinators tell the service about the world.

const id_characters = ascii_set("abcdefghijklmnopqrstuvwxyz0123456789-_")

// Names a factory, an engineer, a place or a laser model. There are no capitals, so that "TX-5" and
// "tx-5" can't be taken for two models.
pub type Id = Text
  where 1 <= it.size <= 40 and it.bytes.all(byte => id_characters.has(byte)),
    "must be 1 to 40 lower-case letters, digits, hyphens or underscores"

pub const longest_promise = 7 * 24 * 60
pub type Promise = Int where 1 <= it <= longest_promise
pub type InstalledModels = List<Id> where it.size <= 10

// A factory without a contract has no `response_minutes`.
pub data Factory { place: Id, models: InstalledModels, response_minutes: Promise? }
