// What really happens inside the vessel. Nothing here knows about the limit.
import server/store
import ./recipe { Recipe }
import ./units {
  Energy, Mass, Speed, Temperature, max_energy, max_mass, max_temperature, min_temperature,
}

const half_life_temperature = 25_000

// Without stirring, what's mixed divided by this separates into a layer each second.
const settling_divisor = 120

// The percentages of the reaction's speed and of the jacket's cooling that need no stirring.
const unstirred_reaction = 10
const unstirred_cooling = 20

// An effect is in hundredths of a percent, so that every step of the stirrer adds the same amount.
const full_effect = 10_000
type Effect = Int where 0 <= it <= full_effect

const ln_2 = F64(2).ln()

// The reaction is followed in parts of a milligram, so small that one too many in every second that
// a clock can count would come to 1/16 mg.
pub const parts_per_mg = 1 << 60
type Parts = Int where 0 <= it < parts_per_mg

pub type Vessel {
  pub readonly layer: Mass = 0,  // unmixed, and so unable to react
  pub readonly mixed: Mass = 0,
  pub readonly reacted: Mass = 0,
  pub readonly quenched: Mass = 0,
  pub readonly heat: Energy,  // what the batch holds, counted from 0 °C

  // How far the reaction has got with its next milligram, which counts as unreacted until it's
  // whole.
  pub readonly progress: Parts = 0,
}

pub Vessel is store.Row

pub fn Vessel.new(recipe: Recipe) -> Vessel { Vessel { heat: recipe.capacity * recipe.start } }

pub fn Vessel.unreacted(self) -> Int { @layer + @mixed }

pub spec fn Vessel.total(self) -> Int { @layer + @mixed + @reacted + @quenched }

// In m°C, rounded down, as a thermometer shows it.
pub fn Vessel.temperature(self, recipe: Recipe) -> Int { @heat.floor_div(recipe.capacity) }

// Whether the thermometer is within its range.
spec fn Vessel.has_temperature(self, recipe: Recipe) -> Bool {
  recipe.capacity * min_temperature <= @heat <= recipe.capacity * max_temperature
}

// Feed lands on top of the batch.
pub fn Vessel.pour(edit self, dose: Mass) {
  proved require @total() + dose <= max_mass

  @layer += dose
}

// An inhibitor destroys all that hasn't reacted, at once and with no heat.
pub fn Vessel.quench(edit self) {
  proved require @total() <= max_mass

  @quenched += @unreacted()
  @layer = 0
  @mixed = 0
}

// What's mixed once `dose` has landed and the stirrer has had a second at `speed`.
pub spec fn Vessel.mixed_after_stirring(self, recipe: Recipe, speed: Speed, dose: Mass) -> Int {
  if speed == 0 { return @mixed - @mixed.ceil_div(120) }
  @mixed + min(@layer + dose, recipe.mixing_at(speed))
}

// What the jacket takes in a second from a batch that holds `heat`. That's 20% of the full flow
// with the stirrer stopped, and 0.8% more for each percent of speed.
pub spec fn heat_removed(recipe: Recipe, speed: Speed, jacket: Temperature, heat: Int) -> Int {
  difference = (heat - recipe.capacity * jacket) / recipe.capacity
  flow = (difference.abs() * recipe.cooling * (200 + 8 * speed)).ceil_div(1_000)
  if difference < 0 { -flow } else { flow }
}

// This and the next method each simulate one second.
pub fn Vessel.stir(edit self, recipe: Recipe, speed: Speed) {
  proved require @total() <= max_mass

  if speed == 0 {
    settled = @mixed.ceil_div(settling_divisor)
    @mixed -= settled
    @layer += settled
  } else {
    taken_in = min(@layer, recipe.mixing_at(speed))
    @layer -= taken_in
    @mixed += taken_in
  }
}

pub fn Vessel.react(edit self, recipe: Recipe, speed: Speed) {
  proved require @total() <= max_mass and @has_temperature(recipe)
  spec due = reaction(recipe, old @mixed, old @progress, (old self).temperature(recipe), speed)
  claim @mixed == old @mixed - due.amount and @reacted == old @reacted + due.amount
  claim @progress == due.progress and @heat == old @heat + due.amount * recipe.heat
  claim @layer == old @layer and @quenched == old @quenched

  Reaction { amount, progress } = reaction(recipe, @mixed, @progress, @temperature(recipe), speed)
  @progress = progress
  @mixed -= amount
  @reacted += amount
  @heat += amount * recipe.heat
}

// The heat that the jacket would remove in a second, which is negative if it would warm the batch.
pub fn Vessel.cooling(self, recipe: Recipe, speed: Speed, jacket: Temperature) -> Energy {
  proved require @has_temperature(recipe)

  // The batch moves toward the jacket's temperature, and never past it.
  spec level = recipe.capacity * jacket
  claim min(@heat, level) <= @heat - result <= max(@heat, level)
  claim result == heat_removed(recipe, speed, jacket, @heat)

  // Rounding toward zero keeps the batch from passing the jacket's temperature.
  difference = (@heat - recipe.capacity * jacket) / recipe.capacity
  flow = jacket_flow(recipe, speed, difference.abs())
  if difference < 0 { -flow } else { flow }
}

pub fn Vessel.cool(edit self, removed: Energy) {
  proved require (@heat - removed).abs() <= max_energy
  claim removed == old @heat - @heat

  @heat -= removed
}

// The mJ that cross the jacket in a second, rounded up, when it's `gap` m°C from the batch.
fn jacket_flow(recipe: Recipe, speed: Speed, gap: Size) -> Int {
  proved require gap <= max_temperature - min_temperature
  claim result == (gap * recipe.cooling * (200 + 8 * speed)).ceil_div(1_000)
  claim 0 <= result <= gap * recipe.capacity  // So a second closes at most the whole gap.

  (gap * recipe.cooling * effectiveness(unstirred_cooling, speed)).ceil_div(full_effect)
}

// This rises evenly with the stirrer's speed, from `unstirred` percent to the full effect.
fn effectiveness(unstirred: Speed, speed: Speed) -> Effect {
  claim result == unstirred * (100 - speed) + 100 * speed

  100 * unstirred + (100 - unstirred) * speed
}

// The whole milligrams that react in a second, and the progress that's then left over.
pub data Reaction { amount: Mass, progress: Parts }

pub fn reaction(
  recipe: Recipe,
  mixed: Mass,
  progress: Parts,
  temperature: Temperature,
  speed: Speed,
) -> Reaction {
  claim result.amount <= mixed

  // No part is lost or added, so the rounding to milligrams never adds up.
  claim result.amount * parts_per_mg + result.progress
    == progress + parts_reacting(recipe, mixed, temperature, speed)

  parts = parts_reacting(recipe, mixed, temperature, speed) + progress
  Reaction { amount: Int(parts / parts_per_mg), progress: Int(parts % parts_per_mg) }
}

// The parts of a milligram that react in a second, by the first-order law. Rounding up lets the
// last milligram react, however cold it is.
fn parts_reacting(recipe: Recipe, mixed: Mass, temperature: Temperature, speed: Speed) -> i128 {
  claim min(mixed, 1) <= result <= mixed * parts_per_mg

  doublings = F64(temperature - half_life_temperature) / F64(recipe.doubling)
  stirring = F64(effectiveness(unstirred_reaction, speed)) / F64(full_effect)
  half_lives = doublings.exp2() * stirring / F64(recipe.half_life)

  // In a very cold batch, taking a power from 1 would leave a share of 0.
  share = -(-half_lives * ln_2).expm1()
  parts = to_parts(F64(mixed) * share)
  if not (min(mixed, 1) <= parts <= i128(mixed) * parts_per_mg) {
    panic("a share is above 0, and at most 1")
  }

  parts
}

// This rounds up. It takes two steps, since the parts of a large amount don't fit in an Int.
fn to_parts(milligrams: F64) -> i128 {
  whole = milligrams.to_int(0, max_mass) else panic("an amount is a mass")
  rest = (milligrams - F64(whole)) * F64(parts_per_mg)
  i128(whole) * parts_per_mg + (rest.ceil().to_int() else panic("the rest is under a milligram"))
}
