// Reads a batch that was saved before there were summaries.
part of batch

// This is Batch as it was saved then, with the claims that a reader tests.
type BatchV1 {
  recipe: Recipe,
  time: Size = 0,
  feed: Feed = :closed(:command, 0),
  stirrer: Speed = 0,
  jacket: Temperature?,
  vessel: Vessel,
  controller: Controller,
}
  claim @controller.fed == @vessel.layer + @vessel.mixed + @vessel.reacted + @vessel.quenched
  claim @controller.fed <= @recipe.charge
  claim if @controller.quenched_at is none {
    @vessel.quenched == 0
  } else {
    @vessel.layer + @vessel.mixed == 0
  }
  claim @vessel.heat + @controller.removed
    == @recipe.capacity * @recipe.start + @vessel.reacted * @recipe.heat
  claim @vessel.heat + (@vessel.layer + @vessel.mixed) * @recipe.heat
    <= @recipe.capacity * @recipe.limit
  claim if @jacket is some(jacket) { jacket <= @recipe.limit }
  claim @vessel.heat >= @recipe.capacity * min_temperature
  claim if @feed is :open(_) {
    @stirrer > 0 and @jacket is not none and @controller.quenched_at is none
  }
  claim @vessel.layer <= @controller.possible_layer <= @controller.fed

pub BatchV1 is store.Row

pub Batch is store.Row {
  version = 2

  fn upgrade(take was: BatchV1) -> Batch {
    claim result.recipe == was.recipe and result.time == was.time and result.feed == was.feed
    claim result.stirrer == was.stirrer and result.jacket == was.jacket
    claim result.vessel == was.vessel and result.controller == was.controller
    claim not result.is_auto and result.has_new_summary()
    claim never panics

    readings = was.controller.readings(was.recipe, was.vessel.temperature(was.recipe))
    Batch {
      recipe: was.recipe,
      time: was.time,
      feed: was.feed,
      stirrer: was.stirrer,
      jacket: was.jacket,
      vessel: was.vessel,
      controller: was.controller,
      summary: Summary(was.time, readings),
    }
  }
}
