test "the estimate is the feed whose heat hasn't shown up" {
  // 10 kg bring 20 MJ. The jacket has removed 8 MJ, and warming by 5 degrees took 2 MJ.
  controller = Controller { fed: 10_000_000, removed: 8_000_000_000 }
  expect controller.unreacted(recipe.standard, 65_000) == 5_000_000
  expect controller.forecast(recipe.standard) == 90_000
}

test "a vessel that has had no feed has nothing unreacted, however the thermometer rounds" {
  controller = Controller { removed: 1 }
  expect controller.unreacted(recipe.standard, 59_999) == 0
}
