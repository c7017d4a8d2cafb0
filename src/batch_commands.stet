// The commands that take no time.
part of batch

// The fastest that the stirrer may be turned up to over a layer.
const gentle_speed = 30

pub fn Batch.open_feed(edit self, rate: PositiveMass) {
  // Feed is refused only for a reason, and the limit is one only if a second's feed would pass it.
  spec is_ready = old @stirrer > 0
    and old @jacket is not none
    and old @controller.quenched_at is none
    and old @stock() > 0
  spec is_lower = old @feed is :open(earlier) and rate <= earlier
  claim if is_lower { succeeds }
  claim if succeeds {
    @feed == :open(rate) and (is_lower or (is_ready and @next_dose() > 0))
  }

  claim if fails {
    self == old self
      and (not is_ready or @controller.would_pass_limit(@recipe, min(rate, @stock())))
  }

  // The reason that's given is true.
  claim if fails reason {
    match reason {
      :quenched => @controller.quenched_at is not none
      :complete => @controller.fed == @recipe.charge
      :stirrer => @stirrer == 0
      :cooling => @jacket is none
      :limit => is_ready and @controller.pace(@recipe, rate, @is_auto) is :waiting
      else => false
    }
  }

  // An open feed can always be turned down, even if it then has to go on waiting.
  is_turned_down = @feed is :open(present) and rate <= present
  if not is_turned_down {
    if @controller.is_quenched() { fail Refusal.quenched }
    if @stock() == 0 { fail Refusal.complete }
    if @stirrer == 0 { fail Refusal.stirrer }
    if @jacket is none { fail Refusal.cooling }
    if @pace_at(rate) is :waiting { fail Refusal.limit }
  }

  @feed = :open(rate)
}

pub fn Batch.close_feed(edit self) {
  claim @feed.is_shut_from(old @feed, :command, @time)

  @feed.shut(:command, @time)
}

// Whether `after` is `before` with just `amount` more on top, and nothing mixed, reacted or cooled.
// An open feed keeps its rate, unless its usual rules close it.
pub spec fn is_portion_added(before: Batch, after: Batch, amount: Int) -> Bool {
  after.feed
      == before.feed.unless_blocked(after.recipe, after.controller, before.is_auto, before.time)
    and after.time == before.time
    and after.controller.fed == before.controller.fed + amount
    and after.controller.possible_layer == before.controller.possible_layer + amount
    and after.vessel.layer == before.vessel.layer + amount
    and after.vessel.mixed == before.vessel.mixed
    and after.vessel.reacted == before.vessel.reacted
    and after.vessel.progress == before.vessel.progress
    and after.vessel.heat == before.vessel.heat
}

// With `expected_fed`, it goes in only if just that much has been fed, so a repeat adds nothing.
pub fn Batch.add_portion(edit self, amount: PositiveMass, expected_fed: Mass? = none) {
  claim if succeeds { is_portion_added(old self, self, amount) } else { self == old self }

  // It's refused only for a reason, and the one that's given is the first that's true.
  claim if expected_fed is some(fed) and fed != old @controller.fed {
    fails :fed
  } else if old @controller.quenched_at is not none {
    fails :quenched
  } else if old @controller.fed == @recipe.charge {
    fails :complete
  } else if old @controller.fed + amount > @recipe.charge {
    fails :stock
  } else if (old @controller).would_pass_limit(@recipe, amount) {
    fails :limit
  } else {
    succeeds
  }

  // The summary takes in what a status now shows, and counts no delay.
  claim @summary.temperature == old @summary.temperature
  claim @summary.forecast.follows(old @summary.forecast, @time, @forecast())
  claim @summary.unreacted.follows(old @summary.unreacted, @time, @estimate())
  claim @summary.waited == old @summary.waited and @summary.held_back == old @summary.held_back

  if expected_fed is some(fed) and fed != @controller.fed { fail Refusal.fed }
  if @controller.is_quenched() { fail Refusal.quenched }
  if @stock() == 0 { fail Refusal.complete }
  if amount > @stock() { fail Refusal.stock }
  if not @controller.has_room_for(@recipe, amount) { fail Refusal.limit }

  pour(edit @vessel, edit @controller, amount)
  review(edit @summary, edit @feed, @recipe, @vessel, @controller, @is_auto, @time)
}

pub fn Batch.set_stirrer(edit self, speed: Speed) {
  claim fails == (old @controller.possible_layer > 0 and speed > old @stirrer and speed > 30)
  claim if succeeds { @stirrer == speed } else { fails :layer and self == old self }
  claim if speed == 0 { @feed.is_shut_from(old @feed, :stirrer, @time) } else { @feed == old @feed }

  if @controller.possible_layer > 0 and speed > max(@stirrer, gentle_speed) { fail Refusal.layer }
  if speed == 0 { @feed.shut(:stirrer, @time) }
  @stirrer = speed
}

pub fn Batch.set_jacket(edit self, temperature: Temperature) {
  claim fails == (temperature > @recipe.limit)
  claim if succeeds { @jacket == temperature } else { fails :hot and self == old self }
  claim @feed == old @feed

  if temperature > @recipe.limit { fail Refusal.hot }
  @jacket = temperature
}

// The forecast counts only what's in the vessel, so it comes true only if the feed stops too.
pub fn Batch.lose_cooling(edit self) {
  claim @jacket is none and @feed.is_shut_from(old @feed, :cooling, @time)

  @feed.shut(:cooling, @time)
  @jacket = none
}

// Whether the feed is open only because AUTO lets it wait or cuts its dose.
pub spec fn Batch.needs_auto(self) -> Bool {
  @feed is :open(rate) and not @controller.dose_fits(@recipe, rate)
}

pub fn Batch.set_auto(edit self, is_on: Bool) {
  claim @is_auto == is_on
  claim @feed
    == if not is_on and (old self).needs_auto() { :closed(:limit, @time) } else { old @feed }

  @is_auto = is_on
  if not is_on { @feed.close_if_no_room(@recipe, @controller, @time) }
}

// This ends the batch, though it can still be stirred and cooled. A second quench does nothing.
pub fn Batch.quench(edit self) {
  claim @controller.quenched_at == some(old @controller.quenched_at else @time)
  claim @feed.is_shut_from(old @feed, :quench, @time)

  // It's instant, so nothing reacts and no heat is removed.
  claim @vessel.reacted == old @vessel.reacted and @vessel.heat == old @vessel.heat

  if not @controller.is_quenched() {
    carry_out_quench(edit @feed, edit @vessel, edit @controller, @time)
  }
}
