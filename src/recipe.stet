// The invented substance, and the vessel that it reacts in.
import ./units { Mass, Speed, Temperature }

pub type ReactionHeat = Int where 1 <= it <= 20_000
pub type HeatCapacity = Int where 1 <= it <= 100_000_000
pub type Conductance = Int where 1 <= it <= 100_000_000
pub type PositiveMass = Mass where it > 0
pub type HalfLife = Int where 1 <= it <= 1_000_000_000
pub type Degrees = Int where 1_000 <= it <= 100_000

pub data Recipe {
  charge: PositiveMass,    // how much ingredient there is to feed
  heat: ReactionHeat,      // J released by each gram that reacts
  half_life: HalfLife,     // seconds for half to react, at 25 °C and with full stirring
  doubling: Degrees,       // the rise that doubles the reaction's speed, in m°C
  capacity: HeatCapacity,  // J to warm the batch by a degree
  cooling: Conductance,    // W through the jacket for each degree of difference, with full stirring
  mixing: PositiveMass,    // mg that full stirring mixes in each second
  start: Temperature,
  limit: Temperature,
  margin: Degrees,  // how far below the limit the feed starts to slow, in m°C
}
  // With more cooling than capacity, a step of one second would overshoot the jacket's temperature.
  where start < limit and cooling <= capacity

// How much of an unmixed layer the stirrer takes in each second.
pub fn Recipe.mixing_at(self, speed: Speed) -> Mass {
  claim 0 <= 100 * result - @mixing * speed < 100  // It's in proportion to the speed, rounded up.

  (@mixing * speed).ceil_div(100)
}

// A vessel of about 100 liters. Its whole charge, reacting at once, would warm it by 200 degrees.
pub const standard: Recipe = Recipe {
  charge: 40_000_000,
  heat: 2_000,
  half_life: 1_800,
  doubling: 8_000,
  capacity: 400_000,
  cooling: 1_500,
  mixing: 100_000,
  start: 60_000,
  limit: 100_000,
  margin: 10_000,
}
