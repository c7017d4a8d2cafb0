// What the controller works out from its instruments: the feed meter, the jacket's heat meter and
// the thermometer. It can't see inside the vessel, and knows nothing of how fast the reaction goes.
import server/store
import ./recipe { Degrees, PositiveMass, Recipe }
import ./summary { Readings }
import ./units { Energy, Mass, Speed, Temperature, max_energy, max_mass }

// The feed never slows below its rate divided by this, though a dose that's cut may be less.
const slowest_divisor = 10

// A dose is cut to fit only while the margin divided by this is left below the limit.
const spare_divisor = 10

// What an open feed does in the next second.
pub type Pace =
  | full(dose: Mass)
  | slowed(dose: Mass)  // The forecast is within the margin, or the dose is cut to fit.
  | waiting             // The dose doesn't fit and isn't cut, so nothing goes in.

pub type Controller {
  pub readonly fed: Mass = 0,
  pub readonly removed: Energy = 0,
  pub readonly possible_layer: Mass = 0,  // the most that could be lying unmixed
  pub readonly quenched_at: Size? = none,
}

pub Controller is store.Row

pub fn Controller.new() -> Controller { Controller {} }

pub fn Controller.record_feed(edit self, dose: Mass) {
  proved require @possible_layer <= @fed <= max_mass - dose

  @fed += dose
  @possible_layer += dose
}

// Nothing shows how fast a still batch separates, so all that's unreacted is taken to have.
pub fn Controller.record_stirring(
  edit self,
  recipe: Recipe,
  speed: Speed,
  temperature: Temperature,
) {
  proved require @unremoved_heat(recipe) >= recipe.capacity * (temperature - recipe.start)

  @possible_layer = if speed == 0 {
    @unreacted(recipe, temperature)
  } else {
    max(@possible_layer - recipe.mixing_at(speed), 0)
  }
}

pub fn Controller.record_cooling(edit self, removed: Energy) {
  proved require (@removed + removed).abs() <= max_energy

  @removed += removed
}

pub fn Controller.record_quench(edit self, time: Size) {
  @quenched_at = time
  @possible_layer = 0
}

pub fn Controller.is_quenched(self) -> Bool { @quenched_at is not none }

// All the heat that the ingredient brought and the jacket hasn't removed. It has either warmed the
// batch already, or is still to be released.
fn Controller.unremoved_heat(self, recipe: Recipe) -> Int { @fed * recipe.heat - @removed }

// How much more heat the batch could hold at its limit.
fn Controller.heat_room(self, recipe: Recipe) -> Int {
  recipe.capacity * (recipe.limit - recipe.start) - @unremoved_heat(recipe)
}

// Whether, with `extra` mg more feed, the unremoved heat is more than the batch can hold at its
// limit.
pub spec fn Controller.would_pass_limit(self, recipe: Recipe, extra: Int) -> Bool {
  (@fed + extra) * recipe.heat - @removed > recipe.capacity * (recipe.limit - recipe.start)
}

// Estimates the mg that haven't reacted. The thermometer rounds down, so any error is upward.
pub fn Controller.unreacted(self, recipe: Recipe, temperature: Temperature) -> Int {
  if @is_quenched() { return 0 }
  warming = recipe.capacity * (temperature - recipe.start)
  min((@unremoved_heat(recipe) - warming).ceil_div(recipe.heat), @fed)
}

// The temperature, rounded up, that a total cooling failure would bring unless the batch is
// quenched. That's the present one plus the rise from what's unreacted. The thermometer's reading
// cancels out of that sum, and is left out so that its rounding can't nudge a batch over the limit.
pub fn Controller.forecast(self, recipe: Recipe) -> Int {
  claim (result > recipe.limit) == @would_pass_limit(recipe, 0)

  recipe.start + @unremoved_heat(recipe).ceil_div(recipe.capacity)
}

// Whether the forecast would be within the limit with `dose` more in the vessel.
pub fn Controller.has_room_for(self, recipe: Recipe, dose: Mass) -> Bool {
  claim result == not @would_pass_limit(recipe, dose)

  dose * recipe.heat <= @heat_room(recipe)
}

// A quenched batch has no heat left to release, so its forecast is its temperature.
pub fn Controller.readings(self, recipe: Recipe, temperature: Temperature) -> Readings {
  Readings {
    temperature,
    forecast: if @is_quenched() { temperature } else { @forecast(recipe) },
    unreacted: @unreacted(recipe, temperature),
  }
}

pub fn Controller.must_quench(self, recipe: Recipe) -> Bool {
  not @is_quenched() and @forecast(recipe) > recipe.limit
}

// The heat to remove where the jacket would remove `wanted`. Warming, which is negative, is cut to
// what the batch has room for.
pub fn Controller.hold_back(self, recipe: Recipe, wanted: Energy) -> Energy {
  proved require @is_quenched() or not @would_pass_limit(recipe, 0)

  // It only ever gives less heat, and then a millijoule more would have passed the limit.
  claim wanted <= result <= max(wanted, 0)
  claim if @is_quenched() {
    result == wanted
  } else {
    @fed * recipe.heat - @removed - result <= recipe.capacity * (recipe.limit - recipe.start)
  }

  claim if result != wanted {
    @fed * recipe.heat - @removed - result == recipe.capacity * (recipe.limit - recipe.start)
  }

  if @is_quenched() { return wanted }
  max(wanted, -@heat_room(recipe))
}

// Within the margin, the feed slows in proportion to the room that's left below the limit.
fn slowed_rate(rate: PositiveMass, room: Int, margin: Degrees) -> PositiveMass {
  // It's the least that's both in proportion and a tenth of the rate, and never more than the rate.
  claim result <= rate and 10 * result >= rate and result * margin >= rate * min(room, margin)
  claim 10 * (result - 1) < rate or (result - 1) * margin < rate * room

  max((rate * room.clamp(0, margin)).ceil_div(margin), rate.ceil_div(slowest_divisor))
}

// The mg that a second at `rate` calls for, whether or not there's room for them.
fn Controller.dose_at(self, recipe: Recipe, rate: PositiveMass) -> Mass {
  proved require @fed <= recipe.charge
  spec slowed = slowed_rate(rate, recipe.limit - @forecast(recipe), recipe.margin)
  claim result == min(slowed, recipe.charge - @fed)

  room = recipe.limit - @forecast(recipe)
  min(slowed_rate(rate, room, recipe.margin), recipe.charge - @fed)
}

// Whether the next dose at `rate` fits below the limit without being cut. If it doesn't, the feed
// can be open only with AUTO on.
pub fn Controller.dose_fits(self, recipe: Recipe, rate: PositiveMass) -> Bool {
  proved require @fed <= recipe.charge
  claim result == not @would_pass_limit(recipe, @dose_at(recipe, rate))

  @has_room_for(recipe, @dose_at(recipe, rate))
}

// With AUTO on, a dose that doesn't fit is cut to what does, if there's room to spare.
pub fn Controller.pace(self, recipe: Recipe, rate: PositiveMass, is_auto: Bool) -> Pace {
  proved require @fed <= recipe.charge

  spec wanted = min(rate, recipe.charge - @fed)
  claim match result {
    :full(dose) => dose == wanted and not @would_pass_limit(recipe, dose)
    :slowed(dose) => min(wanted, 1) <= dose <= wanted and not @would_pass_limit(recipe, dose)
    :waiting => @would_pass_limit(recipe, wanted)
  }

  // It gives just the slowed rate if that fits. If not, it waits, or gives the most that fits.
  spec allowed = @dose_at(recipe, rate)
  spec is_cut = is_auto
    and @would_pass_limit(recipe, allowed)
    and 10 * (recipe.limit - @forecast(recipe)) >= recipe.margin
    and not @would_pass_limit(recipe, 1)
  claim match result {
    :full(dose) | :slowed(dose) => if is_cut {
      dose < allowed and @would_pass_limit(recipe, dose + 1)
    } else {
      dose == allowed
    }
    :waiting => @would_pass_limit(recipe, allowed) and not is_cut
  }

  claim if result is not :waiting {
    (result is :slowed(_)) == (is_cut or @forecast(recipe) > recipe.limit - recipe.margin)
  }

  room = recipe.limit - @forecast(recipe)
  dose = @dose_at(recipe, rate)
  if @has_room_for(recipe, dose) {
    return if room < recipe.margin { :slowed(dose) } else { :full(dose) }
  }

  if not is_auto or room * spare_divisor < recipe.margin { return :waiting }
  most = @heat_room(recipe) / recipe.heat
  if most > 0 { :slowed(most) } else { :waiting }
}
