fn feeding(recipe: Recipe, rate: PositiveMass) -> Batch {
  var batch = Batch(recipe)
  batch.set_stirrer(100)
  batch.open_feed(rate)
  batch
}

// This is none while the feed is closed.
fn Batch.pace(self) -> Pace? {
  :open(rate) = @feed else return none
  @pace_at(rate)
}

const cold: Recipe = Recipe { ..recipe.standard, start: 0 }

test "a warm batch takes its whole charge, to the milligram, and all of it reacts" {
  var batch = feeding(recipe.standard, 7_001)
  batch.run(9_000)
  expect batch.feed == :closed(:complete, 5_714)
  expect batch.vessel.reacted == 40_000_000
  expect batch.open_feed(1) fails :complete
}

test "a cold batch builds up ingredient that the thermometer misses, and the estimate finds" {
  var batch = feeding(cold, 10_000)
  batch.run(1_000)
  expect batch.temperature() < 1_000
  expect batch.vessel.unreacted() > 9_700_000

  // A thousandth of a degree is the heat of 200 mg.
  expect 0 <= batch.estimate() - batch.vessel.unreacted() <= 200
}

test "a cooling failure brings the temperature that was forecast" {
  var batch = feeding(cold, 10_000)
  batch.run(700)
  forecast = batch.forecast()

  batch.lose_cooling()
  expect batch.feed == :closed(:cooling, 700)
  expect batch.open_feed(1) fails :cooling

  batch.run(86_400)
  expect batch.vessel.unreacted() == 0
  expect forecast - 1 <= batch.temperature() <= forecast
}

test "a pause in the feed adds nothing and loses nothing" {
  var batch = feeding(recipe.standard, 333)
  batch.run(100)
  batch.close_feed()
  batch.run(50)
  batch.open_feed(1_001)
  batch.run(7)
  expect batch.controller.fed == 40_307
  expect batch.vessel.unreacted() + batch.vessel.reacted == 40_307
}

test "a cold batch's feed is slowed, then stopped, and may reopen once there's room" {
  var batch = feeding(cold, 50_000)
  batch.run(380)
  expect batch.pace() is :slowed(_)

  while batch.feed is :open(_) { batch.run(1) }
  expect batch.feed == :closed(:limit, batch.time)
  expect 99_975 < batch.forecast() <= 100_000
  expect batch.open_feed(50_000) fails :limit

  fed = batch.controller.fed
  batch.run(600)
  expect batch.controller.fed == fed
  batch.open_feed(50_000)
}

test "a feed that's too fast is held to what the reaction and the jacket can take" {
  var batch = feeding(recipe.standard, 100_000)
  batch.run(600)
  expect batch.pace() is :slowed(dose) and dose < 30_000
  batch.run(3_000)
  expect batch.feed is :closed(:complete, _)
}

test "a rate that's refused leaves the old one in force" {
  var batch = feeding(recipe.standard, 10_000)
  expect batch.open_feed(9_000_000) fails :limit
  expect batch.feed == :open(10_000)
}

test "stopping the stirrer closes the feed, and starting it doesn't reopen it" {
  var batch = feeding(recipe.standard, 10_000)
  batch.run(10)
  batch.set_stirrer(0)
  expect batch.open_feed(1) fails :stirrer

  batch.run(10)
  batch.set_stirrer(30)
  batch.run(10)
  expect batch.feed == :closed(:stirrer, 10)
  expect batch.controller.fed == 100_000
}

test "over a layer the stirrer restarts gently, and reaches full speed once that's mixed in" {
  var batch = feeding(cold, 10_000)
  batch.run(300)
  batch.set_stirrer(0)
  batch.run(600)
  expect batch.vessel.layer > 2_900_000
  expect batch.set_stirrer(each(31, 99, 100)) fails :layer

  // Nor can it be sped up in two steps. At 30 g/s, the layer of nearly 3 kg takes 100 s.
  batch.set_stirrer(30)
  batch.run(99)
  expect batch.set_stirrer(100) fails :layer
  batch.run(1)
  batch.set_stirrer(100)
  expect batch.vessel.layer == 0
}

test "feeding faster than the stirrer mixes leaves a layer too" {
  var batch = feeding(recipe.standard, 60_000)
  batch.set_stirrer(50)
  batch.run(10)
  expect (batch.vessel.layer, batch.controller.possible_layer) == (100_000, 100_000)
  expect batch.set_stirrer(51) fails :layer
  batch.set_stirrer(40)
}

test "a vessel that has stood with no feed may start at full speed" {
  var batch = Batch(recipe.standard)
  batch.set_jacket(70_000)
  batch.run(600)
  batch.set_stirrer(100)
}

test "the jacket may be as hot as the limit, and no hotter" {
  var batch = Batch(recipe.standard)
  expect batch.set_jacket(100_001) fails :hot
  batch.set_jacket(100_000)
  batch.run(86_400)
  expect batch.temperature() == 99_999
}

test "warming a loaded batch quenches it in the second that its forecast passes the limit" {
  var batch = feeding(cold, 50_000)
  batch.run(600)
  batch.set_jacket(60_000)
  while not batch.controller.is_quenched() {
    expect batch.forecast() <= 100_000
    batch.run(1)
  }

  expect batch.controller.forecast(cold) > 100_000
  expect batch.vessel.quenched > 19_000_000
  expect batch.vessel.reacted + batch.vessel.quenched == batch.controller.fed
  expect (batch.estimate(), batch.forecast()) == (0, batch.temperature())

  batch.run(86_400)
  expect batch.temperature() == 59_999
}

test "a batch that's fed right up to its limit survives a cooling failure without a quench" {
  var batch = feeding(recipe.standard, 8_000_000)
  batch.run(1)
  expect batch.forecast() == 100_000

  batch.lose_cooling()
  batch.run(86_400)
  expect not batch.controller.is_quenched()
  expect batch.temperature() == 99_999  // The jacket removed a few joules in the first second.
}

test "no command but a quench ends a batch whose feed is slowed" {
  var batch = feeding(cold, 50_000)
  batch.run(380)
  expect batch.pace() is :slowed(_)

  vessel = batch.vessel
  match each(0..5) {
    0 => batch.close_feed()
    1 => batch.open_feed(1)
    2 => batch.set_stirrer(0)
    3 => batch.set_jacket(100_000)
    else => batch.lose_cooling()
  }

  expect not batch.controller.is_quenched() and batch.vessel == vessel
}

test "restoring the cooling doesn't reopen the feed, and later causes don't replace the first" {
  var batch = feeding(recipe.standard, 10_000)
  batch.run(10)
  batch.lose_cooling()
  batch.run(10)
  batch.set_jacket(60_000)
  batch.run(10)
  expect (batch.feed, batch.controller.fed) == (:closed(:cooling, 10), 100_000)

  batch.close_feed()
  batch.set_stirrer(0)
  batch.quench()
  expect batch.feed == :closed(:cooling, 10)
}

test "a run stops at the first second when the feed is closed and little enough is unreacted" {
  var batch = feeding(recipe.standard, 10_000)
  batch.run(100)
  batch.close_feed()
  var stepped = copy batch
  stepped.run(30)

  // The amount itself is little enough, and a milligram less takes another second.
  batch.run(86_400, stepped.estimate())
  expect batch == stepped
  batch.run(86_400, stepped.estimate() - 1)
  expect batch.time == 131
}

test "a run that doesn't get down to its amount takes all of its seconds" {
  var batch = feeding(cold, 10_000)
  batch.run(100)
  batch.close_feed()
  batch.run(50, 1_000)
  expect batch.time == 150
}

test "switching AUTO leaves alone a feed that isn't waiting" {
  var batch = feeding(cold, 50_000)
  batch.set_auto(true)
  batch.run(380)
  batch.set_auto(each(false, true))
  expect batch.feed == :open(50_000) and batch.pace() is :slowed(_)
}

test "a feed whose dose is cut keeps its own rate" {
  var batch = Batch(recipe.standard)
  batch.set_auto(true)
  batch.set_stirrer(100)
  batch.open_feed(9_000_000)
  batch.run(1)
  expect (batch.controller.fed, batch.feed, batch.summary.waited)
    == (8_000_000, :open(9_000_000), 0)
}

test "a waiting feed isn't closed, so it doesn't end a run" {
  var batch = feeding(recipe.standard, 8_000_000)
  batch.set_auto(true)
  batch.run(5, units.max_mass)
  expect batch.is_waiting() and batch.time == 5
}

// A cold batch that's been fed to its limit, and whose jacket is then held back.
fn held_back() -> Batch {
  var batch = feeding(cold, 50_000)
  batch.run(600)
  batch.set_auto(true)
  batch.set_jacket(60_000)
  batch.run(60)
  expect batch.forecast() == 100_000 and not batch.controller.is_quenched()
  batch
}

test "with AUTO on, warming a loaded batch lets all of it react" {
  var batch = held_back()
  batch.run(86_400)
  expect batch.vessel.reacted == batch.controller.fed and not batch.controller.is_quenched()
}

test "turning AUTO off under a jacket that's held back quenches the batch a second later" {
  var batch = held_back()
  batch.set_auto(false)
  expect not batch.controller.is_quenched()
  batch.run(1)
  expect batch.controller.quenched_at == 661
}

test "a quenched batch's jacket isn't held back" {
  var batch = held_back()
  batch.quench()
  batch.run(86_400)
  expect batch.temperature() == 59_999
}

test "the second's feed has the room first, and the jacket gets what's left" {
  var batch = feeding(recipe.standard, 7_999_999)
  batch.set_auto(true)
  batch.set_jacket(100_000)
  batch.run(1)
  expect (batch.controller.fed, batch.controller.removed) == (7_999_999, -2_000)
}

// ## Portions

// The standard vessel has room for 8 kg, of which the last 2 are within its margin.
test "a portion may take the forecast right up to the limit, and not a milligram past it" {
  var batch = Batch(recipe.standard)
  batch.set_auto(each(false, true))
  before = copy batch
  expect batch.add_portion(8_000_001) fails :limit
  expect batch == before

  batch.add_portion(7_000_000)
  batch.add_portion(1_000_000)
  expect (batch.vessel.layer, batch.forecast(), batch.time) == (8_000_000, 100_000, 0)
  expect batch.add_portion(1) fails :limit
}

test "a portion's refusals come in order: quenched, complete, stock and limit" {
  var batch = Batch(Recipe { ..recipe.standard, charge: 8_000_000 })
  expect batch.add_portion(8_000_001) fails :stock
  batch.add_portion(8_000_000)
  expect batch.add_portion(1) fails :complete
  batch.quench()
  expect batch.add_portion(1) fails :quenched
}

test "a portion slows an open feed, and closes it or makes it wait once its dose doesn't fit" {
  var batch = feeding(recipe.standard, 10_000)
  batch.set_auto(each(false, true))
  batch.add_portion(7_999_000)
  expect batch.pace() == :slowed(1_000)

  batch.add_portion(1)
  expect batch.feed == if batch.is_auto { :open(10_000) } else { :closed(:limit, 0) }
  expect batch.is_waiting() == batch.is_auto

  // What room is left can still be filled by hand.
  batch.add_portion(999)
  expect batch.controller.fed == 8_000_000
}

test "the last of the stock completes an open feed, even at the limit" {
  var batch = feeding(Recipe { ..recipe.standard, charge: 8_000_000 }, 10_000)
  batch.set_auto(each(false, true))
  batch.add_portion(8_000_000)
  expect batch.feed == :closed(:complete, 0)
}

test "after a portion, the feed adds only the rest of the charge" {
  var batch = feeding(Recipe { ..recipe.standard, charge: 100_000 }, 10_000)
  batch.add_portion(84_999)
  batch.run(10)
  expect (batch.controller.fed, batch.feed) == (100_000, :closed(:complete, 2))
}

test "a portion on a still batch is a layer, over which the stirrer starts gently" {
  var batch = feeding(recipe.standard, 10_000)
  batch.set_stirrer(0)
  batch.add_portion(60_000)
  batch.run(each(0, 600))
  expect (batch.vessel.layer, batch.feed) == (60_000, :closed(:stirrer, 0))
  expect batch.set_stirrer(31) fails :layer

  batch.set_stirrer(30)
  batch.run(2)
  batch.set_stirrer(100)
}

test "the largest portion that fits is survived with no cooling at all" {
  var batch = feeding(recipe.standard, 10_000)
  batch.lose_cooling()
  batch.add_portion(8_000_000)
  batch.run(86_400)
  expect batch.temperature() == 100_000 and not batch.controller.is_quenched()
  expect batch.feed == :closed(:cooling, 0)
}

test "a jacket that's held back has left no room for a portion" {
  var batch = held_back()
  expect batch.add_portion(1) fails :limit
}

test "the summary keeps a portion that's quenched within the same second" {
  var batch = Batch(recipe.standard)
  batch.run(5)
  batch.add_portion(1_000_000)
  batch.quench()
  expect batch.summary.forecast == Peak { value: 65_000, at: 5 }
  expect batch.summary.unreacted == Peak { value: 1_000_000, at: 5 }
}
