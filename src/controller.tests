test "the estimate is the feed whose heat hasn't shown up" {
  // 10 kg bring 20 MJ. The jacket has removed 8 MJ, and warming by 5 degrees took 2 MJ.
  controller = Controller { fed: 10_000_000, removed: 8_000_000_000 }
  expect controller.unreacted(recipe.standard, 65_000) == 5_000_000
  expect controller.forecast(recipe.standard) == 90_000
}

test "a vessel that has had no feed has nothing unreacted, however the thermometer rounds" {
  controller = Controller { removed: 1 }
  expect controller.unreacted(recipe.standard, 59_999) == 0
}

// Each kg of the standard ingredient adds 5 degrees to a forecast that starts at 60.
fn pace_after(fed: Mass, rate: PositiveMass) -> Pace {
  Controller { fed }.pace(recipe.standard, rate)
}

expect pace_after(6_000_000, 10_000) == :full(10_000)
expect pace_after(7_000_000, 10_000) == :slowed(5_000)
expect pace_after(7_900_000, 10_000) == :slowed(1_000)

// The forecast may reach the limit, but not one milligram more.
expect pace_after(7_999_000, 10_000) == :slowed(1_000)
expect pace_after(7_999_001, 10_000) == :stopped
expect pace_after(0, 8_000_000) == :full(8_000_000)
expect pace_after(0, 8_000_001) == :stopped

test "the feed slows to no less than a tenth, even if the margin doesn't divide by ten" {
  nearly_hot = Recipe { ..recipe.standard, start: 99_950, margin: 1_009 }
  expect Controller {}.pace(nearly_hot, 10_000) == :slowed(1_000)
}

test "warming is held back to the millijoule, and cooling never is" {
  // One more milligram would bring the forecast to the limit, so there's room for 2 J.
  var controller = Controller { fed: 7_999_999 }
  (wanted, given) = each((-2_001, -2_000), (-2_000, -2_000), (-1_999, -1_999), (0, 0), (9, 9))
  expect controller.hold_back(recipe.standard, wanted) == given

  controller.record_quench(0)
  expect controller.hold_back(recipe.standard, wanted) == wanted
}

expect Controller { fed: 8_000_000 }.hold_back(recipe.standard, -1) == 0
