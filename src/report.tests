import ./protocol
import ./units { decimal }

test "a recipe that's shown can be given to NEW" (recipe: Recipe) {
  expect protocol.parse("NEW a {recipe_line(recipe)}") == :new("a", recipe)
}

fn expect_true_report(batch: Batch) {
  vessel = batch.vessel
  controller = batch.controller

  // The claims speak of `is_waiting` and `next_dose`, which the reply doesn't use.
  feed = match batch.feed {
    :closed(cause, at) => "closed cause={cause.name} since={at}"
    :open(_) if batch.is_waiting() => if batch.is_auto {
      "waiting"
    } else {
      panic("an open feed has a dose")
    }
    :open(rate) if batch.pace_at(rate) is :slowed(_) => "slowed rate={decimal(batch.next_dose())}"
    :open(_) => "open rate={decimal(batch.next_dose())}"
  }

  expect status_line(batch)
    == [
      "time={batch.time}",
      "temp={decimal(batch.temperature())}",
      "forecast={decimal(batch.forecast())}",
      "limit={decimal(batch.recipe.limit)}",
      "unreacted={decimal(batch.estimate())}",
      "possible_layer={decimal(controller.possible_layer)}",
      "fed={decimal(controller.fed)}",
      "stock={decimal(batch.recipe.charge - controller.fed)}",
      "removed={decimal(controller.removed)}",
      "stirrer={batch.stirrer}",
      if batch.jacket is some(jacket) { "jacket={decimal(jacket)}" } else { "jacket=off" },
      if controller.quenched_at is some(at) { "quenched_at={at}" } else { "quenched_at=none" },
      if batch.is_auto { "auto=on" } else { "auto=off" },
      "feed={feed}",
    ].join(" ")
  expect inside_line(batch)
    == "layer={decimal(vessel.layer)} mixed={decimal(vessel.mixed)} "
      + "reacted={decimal(vessel.reacted)} quenched={decimal(vessel.quenched)}"
}

// The fields come to differ from one another, so that none can stand in for another unnoticed.
test "each field of a reply has the value that it names" {
  var batch = Batch(Recipe { ..recipe.standard, start: each(-300, 60_000), limit: 95_000 })
  batch.set_jacket(each(-5_000, 70_000))
  batch.set_stirrer(each(10, 100))
  batch.set_auto(each(false, true))
  batch.open_feed(50_001)
  for step in 0..50 {
    expect_true_report(batch)
    match step {
      40 => batch.set_stirrer(0)
      43 => batch.lose_cooling()
      46 => batch.quench()
      else => batch.run(13)
    }
  }
}
