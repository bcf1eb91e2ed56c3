// What the network scheduler supplies.

// Names have no capitals, so that one dish can't be booked twice under two spellings.
pub type Name = Text
  where 1 <= it.size <= 64 and it.bytes.all(byte => byte is 'a'..='z' | '0'..='9' | '-' | '_'),
    "must be 1 to 64 lower-case letters, digits, hyphens or underscores"

pub const day = 86_400

pub type TurningSeconds = Int where 0 <= it <= day

pub data DishId { station: Text, name: Text }
pub DishId is Ordered

pub data Dish { turning_seconds: TurningSeconds }

pub data Spacecraft {}

pub data Planner { name: Text }
