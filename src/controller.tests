test "the estimate is the feed whose heat hasn't shown up" {
  // 10 kg bring 20 MJ. The jacket has removed 8 MJ, and warming by 5 degrees took 2 MJ.
  controller = Controller { fed: 10_000_000, removed: 8_000_000_000 }
  expect controller.unreacted(recipe.standard, 65_000) == 5_000_000
  expect controller.forecast(recipe.standard) == 90_000
}

test "a vessel that has had no feed has nothing unreacted, however the thermometer rounds" {
  controller = Controller { removed: 1 }
  expect controller.unreacted(recipe.standard, 59_999) == 0
}

// Each kg of the standard ingredient adds 5 degrees to a forecast that starts at 60.
fn pace_after(fed: Mass, rate: PositiveMass, is_auto: Bool = false) -> Pace {
  Controller { fed }.pace(recipe.standard, rate, is_auto)
}

expect pace_after(6_000_000, 10_000) == :full(10_000)
expect pace_after(7_000_000, 10_000) == :slowed(5_000)
expect pace_after(7_900_000, 10_000) == :slowed(1_000)

// The forecast may reach the limit, but not one milligram more.
expect pace_after(7_999_000, 10_000) == :slowed(1_000)
expect pace_after(7_999_001, 10_000) == :waiting
expect pace_after(0, 8_000_000) == :full(8_000_000)
expect pace_after(0, 8_000_001) == :waiting

// A dose that doesn't fit may be cut, with a tenth of the margin left. One that fits is never cut.
expect pace_after(0, 8_000_000, is_auto: true) == :full(8_000_000)
expect pace_after(0, 8_000_001, is_auto: true) == :slowed(8_000_000)
expect pace_after(7_800_000, 9_000_000, is_auto: true) == :slowed(200_000)
expect pace_after(7_800_001, 9_000_000, is_auto: true) == :waiting
expect pace_after(7_999_000, 10_000, is_auto: true) == :slowed(1_000)

test "a dose is cut to whole milligrams, and the feed waits if none fits" {
  // Each milligram brings 20 degrees.
  (start, pace) = each((60_000, Pace.slowed(2)), (60_001, Pace.slowed(1)), (80_001, Pace.waiting))
  fierce = Recipe { ..recipe.standard, heat: 20_000, capacity: 1, cooling: 1, start }
  expect Controller {}.pace(fierce, 10, is_auto: true) == pace
}

test "a tenth of the margin isn't rounded down" {
  (start, pace) = each((99_899, Pace.slowed(20_200)), (99_900, Pace.waiting))
  nearly_hot = Recipe { ..recipe.standard, start, margin: 1_009 }
  expect Controller {}.pace(nearly_hot, 9_000_000, is_auto: true) == pace
}

test "the feed slows to no less than a tenth, even if the margin doesn't divide by ten" {
  nearly_hot = Recipe { ..recipe.standard, start: 99_950, margin: 1_009 }
  expect Controller {}.pace(nearly_hot, 10_000, is_auto: false) == :slowed(1_000)
}

test "warming is held back to the millijoule, and cooling never is" {
  // One more milligram would bring the forecast to the limit, so there's room for 2 J.
  var controller = Controller { fed: 7_999_999 }
  (wanted, given) = each((-2_001, -2_000), (-2_000, -2_000), (-1_999, -1_999), (0, 0), (9, 9))
  expect controller.hold_back(recipe.standard, wanted) == given

  controller.record_quench(0)
  expect controller.hold_back(recipe.standard, wanted) == wanted
}

expect Controller { fed: 8_000_000 }.hold_back(recipe.standard, -1) == 0
