// One second of a batch.
part of batch

fn Batch.tick(edit self) {
  // The dose is the one that was reported, and isn't given if it would pass the limit.
  spec added = (old self).next_dose()
  claim @controller.fed == old @controller.fed + added
  claim if added > 0 { not (old @controller).would_pass_limit(@recipe, added) }

  // The controller quenches only a batch that the jacket has just warmed too far to survive.
  claim if @controller.quenched_at != old @controller.quenched_at {
    @controller.removed < old @controller.removed and @needed_its_quench()
  }

  // The feed lands, then it's stirred, then what's mixed reacts, and then the jacket acts.
  spec stirred = (old @vessel).mixed_after_stirring(old @recipe, old @stirrer, added)
  spec due =
    reaction(old @recipe, stirred, old @vessel.progress, (old self).temperature(), old @stirrer)
  spec reacting = due.amount
  spec warmed = old @vessel.heat + reacting * (old @recipe).heat
  claim @vessel.reacted == old @vessel.reacted + reacting and @vessel.progress == due.progress
  claim if @controller.quenched_at is none { @vessel.mixed == stirred - reacting }

  // The jacket has its whole effect, unless AUTO is on and that would pass the limit. Then it
  // leaves the batch just enough room for what's unreacted.
  spec unheld = if old @jacket is some(jacket) {
    warmed - heat_removed(old @recipe, old @stirrer, jacket, warmed)
  } else {
    warmed
  }

  spec unreacted = (old @vessel).unreacted() + added - reacting
  spec most_heat = (old @recipe).capacity * (old @recipe).limit - unreacted * (old @recipe).heat
  spec is_held = old @is_auto and old @controller.quenched_at is none and unheld > most_heat
  claim @vessel.heat == if is_held { most_heat } else { unheld }
  claim if is_held { warmed <= @vessel.heat }  // Holding back never cools the batch.

  // The controller takes all that's unreacted in a still batch to be a layer, and lets go of it as
  // fast as the stirrer mixes.
  claim if @controller.quenched_at is none and @stirrer == 0 {
    @controller.possible_layer == (old self).estimate()
  }

  claim if @controller.quenched_at is none and @stirrer > 0 {
    @controller.possible_layer
      == max(old @controller.possible_layer + added - @recipe.mixing_at(@stirrer), 0)
  }

  // An open feed closes just when it can't go on, and for the true cause. With AUTO on, the
  // limit isn't one.
  claim if old @feed is :open(_) and @controller.quenched_at is not none {
    @feed == :closed(:quench, @time) and @controller.quenched_at == @time
  } else {
    @feed == (old @feed).unless_blocked(@recipe, @controller, @is_auto, @time)
  }

  // The summary takes in what a status shows once the second is over, and counts its delays.
  claim @summary.temperature.follows(old @summary.temperature, @time, @temperature())
  claim @summary.forecast.follows(old @summary.forecast, @time, @forecast())
  claim @summary.unreacted.follows(old @summary.unreacted, @time, @estimate())
  claim @summary.waited == old @summary.waited + if (old self).is_waiting() { 1 } else { 0 }
  claim @summary.held_back == old @summary.held_back + if is_held { 1 } else { 0 }

  if @feed is :open(rate) {
    match @pace_at(rate) {
      :full(dose) | :slowed(dose) => {
        @vessel.pour(dose)
        @controller.record_feed(dose)
      }
      :waiting => @summary.waited += 1
    }
  }

  @vessel.stir(@recipe, @stirrer)
  prove @vessel.mixed == stirred and @vessel.temperature(@recipe) == (old self).temperature()
  @controller.record_stirring(@recipe, @stirrer, @vessel.temperature(@recipe))
  prove if @stirrer == 0 { @controller.possible_layer == (old self).estimate() }
  @vessel.react(@recipe, @stirrer)
  prove warmed <= most_heat
  if @jacket is some(jacket) {
    wanted = @vessel.cooling(@recipe, @stirrer, jacket)
    removed = if @is_auto { @controller.hold_back(@recipe, wanted) } else { wanted }
    if removed != wanted { @summary.held_back += 1 }
    @vessel.cool(removed)
    @controller.record_cooling(removed)
  }

  // The heat that the controller hasn't seen removed is just what a cooling failure would leave.
  prove if @controller.quenched_at is none {
    @controller.fed * @recipe.heat - @controller.removed + @recipe.capacity * @recipe.start
      == @vessel.heat + (@vessel.layer + @vessel.mixed) * @recipe.heat
  }

  @time += 1
  if @controller.must_quench(@recipe) {
    prove @vessel.quenched == 0 and not @is_auto and @controller.removed < old @controller.removed
    prove @vessel.heat + (@vessel.layer + @vessel.mixed) * @recipe.heat
      > @recipe.capacity * @recipe.limit
    carry_out_quench(edit @feed, edit @vessel, edit @controller, @time)
  }

  @summary.record(@time, @controller.readings(@recipe, @vessel.temperature(@recipe)))
  @feed.close_if_blocked(@recipe, @controller, @is_auto, @time)
}
