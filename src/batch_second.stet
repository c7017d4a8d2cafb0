// One second of a batch: its steps, and then the rule for each, in the same order.
part of batch

fn Batch.tick(edit self) {
  claim keeps_feed_rule(old self, self)
  claim keeps_layer_rule(old self, self)
  claim keeps_reaction_rule(old self, self)
  claim keeps_jacket_rule(old self, self)
  claim keeps_quench_rule(old self, self)
  claim keeps_summary_rule(old self, self)
  claim keeps_closing_rule(old self, self)

  // The feed lands.
  if @feed is :open(rate) {
    match @pace_at(rate) {
      :full(dose) | :slowed(dose) => pour(edit @vessel, edit @controller, dose)
      :waiting => @summary.waited += 1
    }
  }

  // It's stirred.
  @vessel.stir(@recipe, @stirrer)
  @controller.record_stirring(@recipe, @stirrer, @vessel.temperature(@recipe))
  prove @vessel.mixed == (old self).mixed_once_stirred()
    and @vessel.temperature(@recipe) == (old self).temperature()
  prove if @stirrer == 0 { @controller.possible_layer == (old self).estimate() }

  // What's mixed reacts.
  @vessel.react(@recipe, @stirrer)
  prove (old self).heat_once_reacted() <= (old self).most_heat()

  // The jacket acts.
  if @jacket is some(jacket) {
    wanted = @vessel.cooling(@recipe, @stirrer, jacket)
    removed = if @is_auto { @controller.hold_back(@recipe, wanted) } else { wanted }
    if removed != wanted { @summary.held_back += 1 }
    @vessel.cool(removed)
    @controller.record_cooling(removed)
  }

  // The controller looks at the result.
  @time += 1
  prove knows_worst_case(@controller, @vessel, @recipe)
  if @controller.must_quench(@recipe) {
    prove @vessel.quenched == 0 and not @is_auto and @controller.removed < old @controller.removed
    carry_out_quench(edit @feed, edit @vessel, edit @controller, @time)
  }

  review(edit @summary, edit @feed, @recipe, @vessel, @controller, @is_auto, @time)
}

// ## The feed lands

// The dose is the one that was reported, and isn't given if it would pass the limit.
spec fn keeps_feed_rule(before: Batch, after: Batch) -> Bool {
  dose = before.next_dose()
  after.controller.fed == before.controller.fed + dose
    and (dose == 0 or not before.controller.would_pass_limit(before.recipe, dose))
}

// ## It's stirred

// This and the Batch methods below look ahead, from the batch as its second begins.
spec fn Batch.mixed_once_stirred(self) -> Int {
  @vessel.mixed_after_stirring(@recipe, @stirrer, @next_dose())
}

// The controller takes all that's unreacted in a still batch to be a layer, and lets go of it as
// fast as the stirrer mixes.
spec fn keeps_layer_rule(before: Batch, after: Batch) -> Bool {
  possible_layer = if before.stirrer == 0 {
    before.estimate()
  } else {
    mixed_in = before.recipe.mixing_at(before.stirrer)
    max(before.controller.possible_layer + before.next_dose() - mixed_in, 0)
  }

  after.controller.quenched_at is not none or after.controller.possible_layer == possible_layer
}

// ## What's mixed reacts

spec fn Batch.next_reaction(self) -> Reaction {
  reaction(@recipe, @mixed_once_stirred(), @vessel.progress, @temperature(), @stirrer)
}

// What reacts depends on what the stirring left mixed, and on the temperature before any cooling.
spec fn keeps_reaction_rule(before: Batch, after: Batch) -> Bool {
  due = before.next_reaction()
  after.vessel.reacted == before.vessel.reacted + due.amount
    and after.vessel.progress == due.progress
    and (after.controller.quenched_at is not none
      or after.vessel.mixed == before.mixed_once_stirred() - due.amount)
}

// ## The jacket acts

spec fn Batch.heat_once_reacted(self) -> Int {
  @vessel.heat + @next_reaction().amount * @recipe.heat
}

// What the batch would then hold if the jacket had its whole effect.
spec fn Batch.unheld_heat(self) -> Int {
  jacket = @jacket else return @heat_once_reacted()
  @heat_once_reacted() - heat_removed(@recipe, @stirrer, jacket, @heat_once_reacted())
}

// The heat that leaves just enough room below the limit for what's then unreacted.
spec fn Batch.most_heat(self) -> Int {
  unreacted = @vessel.unreacted() + @next_dose() - @next_reaction().amount
  @recipe.capacity * @recipe.limit - unreacted * @recipe.heat
}

spec fn Batch.will_hold_back(self) -> Bool {
  @is_auto and @controller.quenched_at is none and @unheld_heat() > @most_heat()
}

// The jacket has its whole effect, unless AUTO is on and that would pass the limit. Then it gives
// all the heat that fits, and never cools the batch.
spec fn keeps_jacket_rule(before: Batch, after: Batch) -> Bool {
  if before.will_hold_back() {
    before.heat_once_reacted() <= after.vessel.heat == before.most_heat()
  } else {
    after.vessel.heat == before.unheld_heat()
  }
}

// ## The controller looks at the result

// The heat that the controller hasn't seen removed is just what a cooling failure would leave.
spec fn knows_worst_case(controller: Controller, vessel: Vessel, recipe: Recipe) -> Bool {
  controller.quenched_at is not none
    or controller.fed * recipe.heat - controller.removed + recipe.capacity * recipe.start
      == vessel.heat + (vessel.layer + vessel.mixed) * recipe.heat
}

// It quenches only a batch that the jacket has just warmed too far to survive.
spec fn keeps_quench_rule(before: Batch, after: Batch) -> Bool {
  after.controller.quenched_at == before.controller.quenched_at
    or (after.controller.removed < before.controller.removed and after.needed_its_quench())
}

// The summary takes in what a status shows once the second is over, and counts its delays.
spec fn keeps_summary_rule(before: Batch, after: Batch) -> Bool {
  was = before.summary
  now = after.summary
  now.temperature.follows(was.temperature, after.time, after.temperature())
    and now.forecast.follows(was.forecast, after.time, after.forecast())
    and now.unreacted.follows(was.unreacted, after.time, after.estimate())
    and now.waited == was.waited + (if before.is_waiting() { 1 } else { 0 })
    and now.held_back == was.held_back + (if before.will_hold_back() { 1 } else { 0 })
}

// An open feed closes just when it can't go on, and for the true cause.
spec fn keeps_closing_rule(before: Batch, after: Batch) -> Bool {
  if before.feed is :open(_) and after.controller.quenched_at is not none {
    after.feed == :closed(:quench, after.time) and after.controller.quenched_at == after.time
  } else {
    after.feed
      == before.feed.unless_blocked(after.recipe, after.controller, after.is_auto, after.time)
  }
}
