import ./recipe { standard }

// Returns the grams that are left of 1,000 after some seconds at a steady temperature.
fn grams_left(temperature: Temperature, speed: Speed, seconds: Int) -> Int {
  var vessel = Vessel { mixed: 1_000_000, heat: 0 }
  for _ in 0..seconds {
    vessel.heat = standard.capacity * temperature
    vessel.react(standard, speed)
  }

  (vessel.mixed + 500) / 1_000
}

// The standard half-life is 1,800 s, and 8 degrees halve it.
expect grams_left(25_000, 100, 1_800) == 500
expect grams_left(33_000, 100, 900) == 500
expect grams_left(57_000, 100, 225) == 250
expect grams_left(57_000, 0, 1_125) == 500

test "even the slowest reaction gets on, by the least that it can" {
  slowest = Recipe { ..recipe.standard, half_life: 1_000_000_000, doubling: 1_000 }
  expect parts_reacting(slowest, each(1, 100_000), -50_000, each(0, 100)) == 1
}

test "the last milligram reacts after its mean life, which is 1,800 s / ln 2" {
  var vessel = Vessel { mixed: 1, heat: standard.capacity * 25_000 }
  for _ in 0..2_597 { vessel.react(standard, 100) }
  expect vessel.mixed == 1
  vessel.react(standard, 100)
  expect (vessel.mixed, vessel.reacted) == (0, 1)
}

// The mg that react in a second by the law of a first-order reaction, worked out another way.
fn first_order(recipe: Recipe, mixed: Mass, temperature: Temperature, speed: Speed) -> F64 {
  warmth = (F64(2).ln() * (F64(temperature) - 25_000.0) / F64(recipe.doubling)).exp()
  rate = F64(2).ln() / F64(recipe.half_life) * warmth * (0.1 + 0.009 * F64(speed))
  -F64(mixed) * (-rate).expm1()
}

fn expect_first_order(recipe: Recipe, mixed: Mass, temperature: Temperature, speed: Speed) {
  exact = first_order(recipe, mixed, temperature, speed)

  // It rounds up to a part. With the floats' error, ten tonnes would be off by 0.01 mg at most.
  parts = F64(parts_reacting(recipe, mixed, temperature, speed))
  expect (parts - exact * F64(parts_per_mg)).abs() <= 1.0 + parts * 1e-12
}

test "the reaction's speed rises evenly with every step of the stirrer" {
  for speed in 0..=100 {
    for temperature in [-20_000, 25_000, 61_500, 130_000] {
      expect_first_order(recipe.standard, units.max_mass, temperature, speed)
    }
  }
}

test "any recipe reacts at any temperature" (
  recipe: Recipe,
  mixed: Mass,
  temperature: Temperature,
  speed: Speed,
) {
  expect parts_reacting(recipe, mixed, temperature, speed) <= i128(mixed) * parts_per_mg
  expect_first_order(recipe, mixed, temperature, speed)
}

// Some seconds at a steady temperature, after `amount` mg are poured in. The amount is divided by
// 10 to the power of `scale`, so that every size is drawn.
data Stretch { amount: u16, scale: Scale, temperature: Temperature, speed: Speed, seconds: u8 }
type Scale = Int where 0 <= it <= 8
type Stretches = List<Stretch> where it.size <= 12

// Expects what reacts between any two seconds to be within 2 mg of the law's total for them.
fn expect_first_order_totals(recipe: Recipe, stretches: [Stretch]) {
  var vessel = Vessel(recipe), excess = 0.0, least = 0.0, most = 0.0
  for stretch in stretches {
    vessel.pour(Int(stretch.amount) * 10_000 / Int(10).pow(stretch.scale))
    for _ in 0..stretch.seconds {
      vessel.heat = recipe.capacity * stretch.temperature
      vessel.stir(recipe, stretch.speed)
      before = copy vessel
      vessel.react(recipe, stretch.speed)
      excess += F64(vessel.reacted - before.reacted)
        - first_order(recipe, before.mixed, stretch.temperature, stretch.speed)
      least = min(least, excess)
      most = max(most, excess)
      expect most - least <= 2.0
    }
  }
}

test "over any run, what reacts is within 2 mg of the first-order law" (
  recipe: Recipe,
  stretches: Stretches,
) {
  expect_first_order_totals(recipe, stretches)
  expect_first_order_totals(standard, stretches)
}

test "amounts of every size follow the law for hours, from very cold to very hot" {
  first = Stretch {
    amount: 10_000,
    scale: each(0..=8),
    temperature: each(-50_000, 25_000, 130_000),
    speed: 100,
    seconds: 250,
  }

  rest = List.filled(40, Stretch { ..first, amount: 0 })
  expect_first_order_totals(recipe.standard, [first] + rest)
}

test "without cooling, 2 kg of the standard ingredient warm the batch by 10 degrees" {
  var vessel = Vessel(recipe.standard)
  vessel.pour(2_000_000)
  for _ in 0..3_600 {
    vessel.stir(recipe.standard, 100)
    vessel.react(recipe.standard, 100)
  }

  expect vessel.unreacted() == 0 and vessel.reacted == 2_000_000
  expect vessel.temperature(recipe.standard) == 70_000
}

test "the jacket cools or warms by the difference, and less without stirring" {
  (speed, jacket, removed) =
    each((100, 50_000, 15_000_000), (0, 50_000, 3_000_000), (100, 70_000, -15_000_000))
  var vessel = Vessel(recipe.standard)
  expect vessel.cooling(recipe.standard, speed, jacket) == removed
  vessel.cool(removed)
  expect vessel.heat == 400_000 * 60_000 - removed
}

test "the jacket's effect rises evenly with every step of the stirrer, however weak it is" {
  (cooling, unstirred, step) = each((1_500, 3_000_000, 120_000), (1, 2_000, 80))
  for speed in 0..=100 {
    vessel = Vessel(recipe.standard)
    removed = vessel.cooling(Recipe { ..recipe.standard, cooling }, speed, 50_000)
    expect removed == unstirred + step * speed
  }
}

test "a layer doesn't react, mixes in by the stirrer's speed, and forms again when that stops" {
  var vessel = Vessel(recipe.standard)
  vessel.pour(100_000)
  vessel.react(recipe.standard, 100)
  expect vessel.reacted == 0

  vessel.stir(recipe.standard, 60)
  expect (vessel.layer, vessel.mixed) == (40_000, 60_000)
  vessel.stir(recipe.standard, 0)
  expect (vessel.layer, vessel.mixed) == (40_500, 59_500)
}
