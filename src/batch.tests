fn feeding(recipe: Recipe, rate: PositiveMass) -> Batch {
  var batch = Batch(recipe)
  batch.set_stirrer(100)
  batch.open_feed(rate)
  batch
}

const cold: Recipe = Recipe { ..recipe.standard, start: 0 }

test "a warm batch takes its whole charge, to the milligram, and all of it reacts" {
  var batch = feeding(recipe.standard, 7_001)
  batch.run(9_000)
  expect batch.feed == :closed(:complete, 5_714)
  expect batch.vessel.reacted == 40_000_000
  expect batch.open_feed(1) fails :complete
}

test "a cold batch builds up ingredient that the thermometer misses, and the estimate finds" {
  var batch = feeding(cold, 10_000)
  batch.run(1_000)
  expect batch.temperature() < 1_000
  expect batch.vessel.unreacted() > 9_700_000

  // A thousandth of a degree is the heat of 200 mg.
  expect 0 <= batch.estimate() - batch.vessel.unreacted() <= 200
}

test "a cooling failure brings the temperature that was forecast" {
  var batch = feeding(cold, 10_000)
  batch.run(1_000)
  forecast = batch.forecast()

  batch.close_feed()
  batch.lose_cooling()
  batch.run(86_400)
  expect batch.vessel.unreacted() == 0
  expect forecast - 1 <= batch.temperature() <= forecast
}

test "a pause in the feed adds nothing and loses nothing" {
  var batch = feeding(recipe.standard, 333)
  batch.run(100)
  batch.close_feed()
  batch.run(50)
  batch.open_feed(1_001)
  batch.run(7)
  expect batch.controller.fed == 40_307
  expect batch.vessel.unreacted() + batch.vessel.reacted == 40_307
}
