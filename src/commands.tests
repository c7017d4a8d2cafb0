// Gives a batch any commands, and checks the rules from outside after each one and each second.
import ./recipe { Recipe }
import ./summary { Peak }

type Seconds = Int where 0 <= it <= 200

// Rates and jacket settings are also drawn near the standard recipe's, where more happens.
type Step =
  | feed_slowly(u16)
  | feed_at(PositiveMass)
  | turn_down(u8)
  | close_feed
  | small_portion(u16)
  | portion(PositiveMass)
  | portion_near_most(i8)
  | stir(Speed)
  | jacket_near_start(i8)
  | jacket_at(Temperature)
  | lose_cooling
  | quench
  | auto(Bool)
  | wait(Seconds)

// The most that could be added, from the stock and from what's really in the vessel.
fn largest_portion(batch: Batch) -> Int {
  if batch.controller.is_quenched() { return 0 }
  room = batch.recipe.capacity * batch.recipe.limit - batch.vessel.heat
  min(room / batch.recipe.heat - batch.vessel.unreacted(), batch.stock())
}

fn command_for(step: Step, batch: Batch) -> Command? {
  match step {
    :feed_slowly(rate) => :open_feed(10 * Int(rate) + 1)
    :feed_at(rate) => :open_feed(rate)
    :turn_down(by) => {
      :open(rate) = batch.feed else return none
      :open_feed((rate * (256 - Int(by))).ceil_div(256))
    }
    :close_feed => :close_feed
    :small_portion(amount) => :portion(10 * Int(amount) + 1, batch.controller.fed)
    :portion(amount) => :portion(amount, none)
    :portion_near_most(extra) =>
      :portion(try PositiveMass.of(largest_portion(batch) + Int(extra)), none)
    :stir(speed) => :stir(speed)
    :jacket_near_start(degrees) =>
      :jacket(try Temperature.of(batch.recipe.start + 1_000 * Int(degrees)))
    :jacket_at(temperature) => :jacket(temperature)
    :lose_cooling => :lose_cooling
    :quench => :quench
    :auto(is_on) => :auto(is_on)
    :wait(_) => none
  }
}

fn expect_safe(batch: Batch, fed: Int) {
  vessel = batch.vessel
  expect vessel.layer + vessel.mixed + vessel.reacted + vessel.quenched == fed
  expect batch.controller.fed == fed and batch.stock() == batch.recipe.charge - fed
  expect batch.temperature() <= batch.forecast() <= batch.recipe.limit
  expect batch.estimate() >= vessel.layer + vessel.mixed
  expect batch.controller.possible_layer >= vessel.layer
  expect (batch.feed is :open(_) and not batch.is_waiting()) == (batch.next_dose() > 0)
  expect batch.is_auto or not batch.is_waiting()
  if batch.is_waiting() {
    expect 10 * (batch.recipe.limit - batch.forecast()) < batch.recipe.margin
      or largest_portion(batch) == 0
  }

  if batch.stirrer == 0 { expect batch.next_dose() == 0 }
}

// Runs a second, beside a twin that has AUTO off. But for cutting a dose, AUTO may
// change the second only if the twin is quenched in it, and then by no more than it has to.
fn run_beside_twin(edit batch: Batch) {
  before = copy batch
  var twin = copy batch
  apply(edit twin, :auto(false))
  if twin.next_dose() != batch.next_dose() {
    // The dose was cut, so the twin's feed has closed, and it's given as much by hand.
    expect twin.feed == :closed(:limit, batch.time) and batch.next_dose() == largest_portion(batch)
    expect 10 * (batch.recipe.limit - batch.forecast()) >= batch.recipe.margin
    apply(edit twin, :portion(batch.next_dose(), none))
  }

  apply(edit twin, :run_for(1, none))
  apply(edit batch, :run_for(1, none))

  was_waiting = before.feed is :open(_) and batch.controller.fed == before.controller.fed
  was_held_back = batch.controller.removed != twin.controller.removed
  expect batch.summary.waited - before.summary.waited == if was_waiting { 1 } else { 0 }
  expect batch.summary.held_back - before.summary.held_back == if was_held_back { 1 } else { 0 }

  expect batch.controller.fed == twin.controller.fed
  if batch.is_auto {
    expect batch.controller.quenched_at == before.controller.quenched_at
  }

  if twin.controller.quenched_at == batch.controller.quenched_at {
    expect (batch.vessel, batch.controller) == (twin.vessel, twin.controller)
  } else {
    expect twin.controller.removed < batch.controller.removed <= before.controller.removed
    expect batch.vessel.heat + batch.vessel.unreacted() * batch.recipe.heat
      == batch.recipe.capacity * batch.recipe.limit
  }
}

// What a client would have from asking for the status after every command and every second.
data Sample { time: Size, temperature: Int, forecast: Int, unreacted: Int }

fn sample(batch: Batch) -> Sample {
  Sample {
    time: batch.time,
    temperature: batch.temperature(),
    forecast: batch.forecast(),
    unreacted: batch.estimate(),
  }
}

fn highest(samples: [Sample], reading: fn(Sample) -> Int) -> Peak? {
  value = try samples.map(reading).max()
  Peak { value, at: (try samples.first_where(seen => reading(seen) == value)).time }
}

fn try_steps(recipe: Recipe, steps: [Step]) {
  var batch = Batch(recipe), fed = 0
  var samples: List<Sample> = [sample(batch)]
  apply(edit batch, :stir(100))
  for step in steps {
    before = copy batch
    if step is :wait(seconds) {
      for _ in 0..seconds {
        fed += batch.next_dose()
        run_beside_twin(edit batch)
        expect_safe(batch, fed)
        samples.push(sample(batch))
      }

      // Pausing after every second gives the same batch as not pausing at all.
      var unpaused = copy before
      apply(edit unpaused, :run_to(batch.time, none))
      expect unpaused == batch
    } else if command_for(step, batch) is some(command) {
      apply(edit batch, command) catch _ { expect batch == before }
      if command is :open_feed(rate) and before.feed is :open(earlier) and rate <= earlier {
        expect batch.feed == :open(rate)
      }

      if command is :portion(amount, _) and amount <= largest_portion(before) { fed += amount }
      expect_safe(batch, fed)
      samples.push(sample(batch))
      if before.vessel.layer > 0 { expect batch.stirrer <= max(before.stirrer, 30) }
    }
  }

  expect batch.summary.from == 0
  expect batch.summary.temperature == highest(samples, seen => seen.temperature)
  expect batch.summary.forecast == highest(samples, seen => seen.forecast)
  expect batch.summary.unreacted == highest(samples, seen => seen.unreacted)

  // Whatever came before, the batch survives a cooling failure, and gets no hotter than forecast.
  forecast = batch.forecast()
  quenched = batch.vessel.quenched
  apply(edit batch, :lose_cooling)
  apply(edit batch, :run_for(2_000, none))
  expect_safe(batch, fed)
  expect batch.forecast() == forecast and batch.vessel.quenched == quenched
}

test "the rules hold for any recipe" (recipe: Recipe, steps: List<Step>) {
  try_steps(recipe, steps)
}

test "the rules hold for a batch that's been fed nearly to its limit" (
  is_cold: Bool,
  is_auto: Bool,
  steps: List<Step>,
) {
  loading: List<Step> = [:auto(is_auto), :feed_at(200_000), :wait(if is_cold { 95 } else { 40 })]
  try_steps(Recipe { ..recipe.standard, start: if is_cold { 0 } else { 60_000 } }, loading + steps)
}

test "the rules hold for a cold start whose jacket is held back" (steps: List<Step>) {
  loading: List<Step> = [:auto(true), :jacket_at(60_000), :feed_at(100_000), :wait(160)]
  try_steps(Recipe { ..recipe.standard, start: 20_000 }, loading + steps)
}

type FastRate = Int where 100_000 <= it <= units.max_mass
type SafeJacket = Int where 60_000 <= it <= 98_000

test "with AUTO on, a fast feed finishes if the jacket leaves it room" (
  rate: FastRate,
  jacket: SafeJacket,
) {
  var batch = Batch(Recipe { ..recipe.standard, start: 20_000 })
  for command in [Command.auto(true), :stir(100), :jacket(jacket), :open_feed(rate)] {
    expect apply(edit batch, command) succeeds
  }

  apply(edit batch, :run_for(86_400, 100_000))
  expect batch.feed is :closed(:complete, _) and not batch.controller.is_quenched()
}

test "the rules hold for a feed whose dose is cut" (steps: List<Step>) {
  loading: List<Step> = [:auto(true), :jacket_at(60_000), :feed_at(10_000_000), :wait(1)]
  try_steps(Recipe { ..recipe.standard, start: 20_000 }, loading + steps)
}

test "a jacket within a tenth of the margin of the limit can keep a fast feed waiting for good" {
  var batch = Batch(recipe.standard)
  for command in [Command.auto(true), :stir(100), :jacket(99_500), :open_feed(10_000_000)] {
    apply(edit batch, command)
  }

  apply(edit batch, :run_for(86_400, none))
  expect batch.is_waiting() and batch.vessel.reacted == 8_000_000
}

test "the rules hold at the ends of every range" {
  capacity = each(1, 100_000_000)
  recipe = Recipe {
    charge: units.max_mass,
    heat: each(1, 20_000),
    half_life: each(1, 1_000_000_000),
    doubling: 1_000,
    capacity,
    cooling: capacity,
    mixing: each(1, units.max_mass),
    start: each(units.min_temperature, units.max_temperature - 1),
    limit: units.max_temperature,
    margin: 100_000,
  }

  try_steps(recipe, [
    :auto(each(false, true)),
    :feed_at(each(1, 10_000_000, units.max_mass)),
    :wait(30),
    :jacket_at(units.min_temperature),
    :wait(30),
    :stir(0),
    :jacket_at(units.max_temperature),
    :wait(30),
    :portion_near_most(1),
    :portion_near_most(0),
    :wait(30),
  ])
}

test "a command that closes an open or waiting feed is shown as the cause" {
  (is_waiting, rate) = each((false, 10_000), (true, 8_000_000))
  (command, cause) = each(
    (Command.close_feed, Cause.command),
    (Command.stir(0), Cause.stirrer),
    (Command.lose_cooling, Cause.cooling),
    (Command.quench, Cause.quench),
    (Command.auto(false), Cause.limit),
  )
  var batch = Batch(recipe.standard)
  for step in [Command.auto(is_waiting), :stir(100), :open_feed(rate), :run_for(7, none)] {
    apply(edit batch, step)
  }

  expect batch.is_waiting() == is_waiting
  apply(edit batch, command)
  stays_open = command is :auto(_) and not is_waiting
  expect batch.feed == if stays_open { :open(rate) } else { :closed(cause, 7) }
}
