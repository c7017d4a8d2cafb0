// A vessel, its controller and their settings. Only this module can change a batch.
part batch_v1

import server/store
import ./controller { Controller, Pace }
import ./feed { Feed }
import ./recipe { PositiveMass, Recipe }
import ./refusal { Refusal }
import ./summary { Peak, Summary }
import ./units { Mass, Speed, Temperature, max_mass, min_temperature }
import ./vessel { Vessel, heat_removed, reaction }

// The fastest that the stirrer may be turned up to over a layer.
const gentle_speed = 30

pub type Batch {
  pub readonly recipe: Recipe,
  pub readonly time: Size = 0,  // simulated seconds
  pub readonly feed: Feed = :closed(:command, 0),
  pub readonly stirrer: Speed = 0,
  pub readonly jacket: Temperature?,  // none in a total cooling failure
  pub readonly vessel: Vessel,
  pub readonly controller: Controller,
  pub readonly is_auto: Bool = false,  // whether the limit delays the batch, and doesn't end it
  pub readonly summary: Summary,
}
  // Every milligram that was fed is somewhere in the vessel, and none came from anywhere else.
  claim @controller.fed == @vessel.layer + @vessel.mixed + @vessel.reacted + @vessel.quenched
  claim @controller.fed <= @recipe.charge
  claim if @controller.quenched_at is none {
    @vessel.quenched == 0
  } else {
    @vessel.layer + @vessel.mixed == 0
  }

  // No heat is made or lost either, which is what the estimate rests on.
  claim @vessel.heat + @controller.removed
    == @recipe.capacity * @recipe.start + @vessel.reacted * @recipe.heat

  // If all that's really unreacted reacted now, with no cooling, the batch wouldn't pass its limit.
  claim @vessel.heat + (@vessel.layer + @vessel.mixed) * @recipe.heat
    <= @recipe.capacity * @recipe.limit
  claim if @jacket is some(jacket) { jacket <= @recipe.limit }

  // Nor is it ever colder than the coldest jacket.
  claim @vessel.heat >= @recipe.capacity * min_temperature

  // The feed is open only while the stirrer turns, the cooling works and the batch is live.
  claim if @feed is :open(_) {
    @stirrer > 0 and @jacket is not none and @controller.quenched_at is none
  }

  // The controller never overlooks a layer, and the stirrer is never turned up past 30% over one.
  claim @vessel.layer <= @controller.possible_layer <= @controller.fed
  claim every method {
    if old @vessel.layer > 0 and @stirrer > old @stirrer { @stirrer <= 30 }
  }

  // The summary shows no less than the status does, and never less than it has.
  claim Temperature.of(@vessel.temperature(@recipe)) is some(temperature)
    and @summary.covers(@controller.readings(@recipe, temperature))
  claim every method { @summary.carries_on(old @summary) }
  claim every method except [run, tick, add_portion] { @summary == old @summary }

  // Totals only grow, and but for a portion, feed goes in only as time passes with the valve open.
  claim every method {
    @recipe == old @recipe
      and @time >= old @time
      and @controller.fed >= old @controller.fed
      and @vessel.reacted >= old @vessel.reacted
      and @vessel.quenched >= old @vessel.quenched
  }
  claim every method except [add_portion] {
    if @time == old @time or old @feed is not :open(_) { @controller.fed == old @controller.fed }
  }

  // Nothing else opens the feed or changes its rate, and a closed one keeps its cause and time.
  claim every method except [open_feed] {
    @feed == old @feed or (old @feed is :open(_) and @feed is :closed(_, _))
  }

  // With AUTO off, a feed is never left waiting.
  claim every method {
    if @is_waiting() and not @is_auto { (old self).is_waiting() and not old @is_auto }
  }

  // Each setting changes only by its own command, and the contents only with time, a portion or a
  // quench.
  claim every method except [set_stirrer] { @stirrer == old @stirrer }
  claim every method except [set_jacket, lose_cooling] { @jacket == old @jacket }
  claim every method except [set_auto] { @is_auto == old @is_auto }
  claim every method except [run, tick] { @time == old @time }
  claim every method except [run, tick, add_portion, quench] {
    @vessel == old @vessel and @controller == old @controller
  }

  // Unless it's asked for, a quench comes only as time passes, to a batch that couldn't survive.
  claim every method except [quench] {
    if @controller.quenched_at != old @controller.quenched_at {
      @time > old @time and @needed_its_quench()
    }
  }

  // With AUTO on, it comes only if it's asked for.
  claim every method except [quench] {
    if old @is_auto { @controller.quenched_at == old @controller.quenched_at }
  }

  // A quench is final.
  claim every method {
    if old @controller.quenched_at is not none {
      @controller.quenched_at == old @controller.quenched_at
        and @vessel.quenched == old @vessel.quenched
    }
  }

// Whether what was quenched would have taken the batch past its limit, had it reacted uncooled.
pub spec fn Batch.needed_its_quench(self) -> Bool {
  @vessel.heat + @vessel.quenched * @recipe.heat > @recipe.capacity * @recipe.limit
}

pub fn Batch.new(recipe: Recipe) -> Batch {
  claim result.recipe == recipe and result.time == 0 and result.temperature() == recipe.start
  claim result.feed is :closed(:command, 0)
    and result.stirrer == 0
    and result.jacket == recipe.start
  claim result.controller.fed == 0 and result.controller.quenched_at is none and not result.is_auto
  claim result.has_new_summary()

  controller = Controller()
  summary = Summary(0, controller.readings(recipe, recipe.start))
  Batch { recipe, jacket: recipe.start, vessel: Vessel(recipe), controller, summary }
}

// Whether the summary covers just the present second.
pub spec fn Batch.has_new_summary(self) -> Bool {
  @summary.from == @time
    and @summary.temperature == Peak { value: @temperature(), at: @time }
    and @summary.forecast == Peak { value: @forecast(), at: @time }
    and @summary.unreacted == Peak { value: @estimate(), at: @time }
    and @summary.waited == 0
    and @summary.held_back == 0
}

// ## Readings

pub fn Batch.temperature(self) -> Int {
  claim result * @recipe.capacity <= @vessel.heat < (result + 1) * @recipe.capacity
  claim result <= @recipe.limit and result <= @summary.temperature.value

  @vessel.temperature(@recipe)
}

pub fn Batch.estimate(self) -> Int {
  // It's never too low, and is too high by at most 1 mg plus what would warm the batch by 1 m°C.
  spec excess = result - (@vessel.layer + @vessel.mixed)
  claim excess >= 0 and (excess - 1) * @recipe.heat < @recipe.capacity
  claim result <= @summary.unreacted.value

  @controller.unreacted(@recipe, @temperature())
}

// What the thermometer would really come to show if the cooling failed now.
spec fn Batch.runaway_temperature(self) -> Int {
  (@vessel.heat + (@vessel.layer + @vessel.mixed) * @recipe.heat).floor_div(@recipe.capacity)
}

pub fn Batch.forecast(self) -> Int {
  claim @runaway_temperature() <= result <= @runaway_temperature() + 1
  claim result <= @recipe.limit and result <= @summary.forecast.value

  @controller.readings(@recipe, @temperature()).forecast
}

// The ingredient that's still to be fed.
pub fn Batch.stock(self) -> Int {
  claim result + @vessel.layer + @vessel.mixed + @vessel.reacted + @vessel.quenched
    == @recipe.charge

  @recipe.charge - @controller.fed
}

// What the feed would do in the next second, if it were open at `rate`.
pub fn Batch.pace_at(self, rate: PositiveMass) -> Pace { @controller.pace(@recipe, rate, @is_auto) }

// Whether the feed is open, but its next dose doesn't fit below the limit, and isn't cut to fit.
pub fn Batch.is_waiting(self) -> Bool {
  claim result == (@feed is :open(rate) and @controller.pace(@recipe, rate, @is_auto) is :waiting)

  // With AUTO on, it never waits with room to spare, whatever its rate.
  claim if result and @is_auto {
    10 * (@recipe.limit - @forecast()) < @recipe.margin or @controller.would_pass_limit(@recipe, 1)
  }

  @feed is :open(rate) and @pace_at(rate) is :waiting
}

// The mg that will be fed in the next second.
pub fn Batch.next_dose(self) -> Mass {
  // It's what the controller allows of the rate that was asked for.
  claim if @feed is :open(rate)
      and @controller.pace(@recipe, rate, @is_auto) is :full(dose) | :slowed(dose) {
    result == dose
  } else {
    result == 0
  }

  claim result <= @stock() and (result == 0 or not @controller.would_pass_limit(@recipe, result))

  :open(rate) = @feed else return 0
  match @pace_at(rate) {
    :full(dose) | :slowed(dose) => dose
    :waiting => 0
  }
}

// ## Commands

pub fn Batch.open_feed(edit self, rate: PositiveMass) {
  // Feed is refused only for a reason, and the limit is one only if a second's feed would pass it.
  spec is_ready = old @stirrer > 0
    and old @jacket is not none
    and old @controller.quenched_at is none
    and old @stock() > 0
  spec is_lower = old @feed is :open(earlier) and rate <= earlier
  claim if is_lower { succeeds }
  claim if succeeds {
    @feed == :open(rate) and (is_lower or (is_ready and @next_dose() > 0))
  }

  claim if fails {
    self == old self
      and (not is_ready or @controller.would_pass_limit(@recipe, min(rate, @stock())))
  }

  // The reason that's given is true.
  claim if fails reason {
    match reason {
      :quenched => @controller.quenched_at is not none
      :complete => @controller.fed == @recipe.charge
      :stirrer => @stirrer == 0
      :cooling => @jacket is none
      :limit => is_ready and @controller.pace(@recipe, rate, @is_auto) is :waiting
      else => false
    }
  }

  // An open feed can always be turned down, even if it then has to go on waiting.
  is_turned_down = @feed is :open(present) and rate <= present
  if not is_turned_down {
    if @controller.is_quenched() { fail Refusal.quenched }
    if @stock() == 0 { fail Refusal.complete }
    if @stirrer == 0 { fail Refusal.stirrer }
    if @jacket is none { fail Refusal.cooling }
    if @pace_at(rate) is :waiting { fail Refusal.limit }
  }

  @feed = :open(rate)
}

pub fn Batch.close_feed(edit self) {
  claim @feed.is_shut_from(old @feed, :command, @time)

  @feed.shut(:command, @time)
}

// Whether `after` is `before` with just `amount` more on top, and nothing mixed, reacted or cooled.
// An open feed keeps its rate, unless its usual rules close it.
pub spec fn is_portion_added(before: Batch, after: Batch, amount: Int) -> Bool {
  after.feed
      == before.feed.unless_blocked(after.recipe, after.controller, before.is_auto, before.time)
    and after.time == before.time
    and after.controller.fed == before.controller.fed + amount
    and after.controller.possible_layer == before.controller.possible_layer + amount
    and after.vessel.layer == before.vessel.layer + amount
    and after.vessel.mixed == before.vessel.mixed
    and after.vessel.reacted == before.vessel.reacted
    and after.vessel.progress == before.vessel.progress
    and after.vessel.heat == before.vessel.heat
}

// With `expected_fed`, it goes in only if just that much has been fed, so a repeat adds nothing.
pub fn Batch.add_portion(edit self, amount: PositiveMass, expected_fed: Mass? = none) {
  claim if succeeds { is_portion_added(old self, self, amount) } else { self == old self }

  // It's refused only for a reason, and the one that's given is the first that's true.
  claim if expected_fed is some(fed) and fed != old @controller.fed {
    fails :fed
  } else if old @controller.quenched_at is not none {
    fails :quenched
  } else if old @controller.fed == @recipe.charge {
    fails :complete
  } else if old @controller.fed + amount > @recipe.charge {
    fails :stock
  } else if (old @controller).would_pass_limit(@recipe, amount) {
    fails :limit
  } else {
    succeeds
  }

  // The summary takes in what a status now shows, and counts no delay.
  claim @summary.temperature == old @summary.temperature
  claim @summary.forecast.follows(old @summary.forecast, @time, @forecast())
  claim @summary.unreacted.follows(old @summary.unreacted, @time, @estimate())
  claim @summary.waited == old @summary.waited and @summary.held_back == old @summary.held_back

  if expected_fed is some(fed) and fed != @controller.fed { fail Refusal.fed }
  if @controller.is_quenched() { fail Refusal.quenched }
  if @stock() == 0 { fail Refusal.complete }
  if amount > @stock() { fail Refusal.stock }
  if not @controller.has_room_for(@recipe, amount) { fail Refusal.limit }

  @vessel.pour(amount)
  @controller.record_feed(amount)
  @summary.record(@time, @controller.readings(@recipe, @vessel.temperature(@recipe)))
  @feed.close_if_blocked(@recipe, @controller, @is_auto, @time)
}

pub fn Batch.set_stirrer(edit self, speed: Speed) {
  claim fails == (old @controller.possible_layer > 0 and speed > old @stirrer and speed > 30)
  claim if succeeds { @stirrer == speed } else { fails :layer and self == old self }
  claim if speed == 0 { @feed.is_shut_from(old @feed, :stirrer, @time) } else { @feed == old @feed }

  if @controller.possible_layer > 0 and speed > max(@stirrer, gentle_speed) { fail Refusal.layer }
  if speed == 0 { @feed.shut(:stirrer, @time) }
  @stirrer = speed
}

pub fn Batch.set_jacket(edit self, temperature: Temperature) {
  claim fails == (temperature > @recipe.limit)
  claim if succeeds { @jacket == temperature } else { fails :hot and self == old self }
  claim @feed == old @feed

  if temperature > @recipe.limit { fail Refusal.hot }
  @jacket = temperature
}

// The forecast counts only what's in the vessel, so it comes true only if the feed stops too.
pub fn Batch.lose_cooling(edit self) {
  claim @jacket is none and @feed.is_shut_from(old @feed, :cooling, @time)

  @feed.shut(:cooling, @time)
  @jacket = none
}

// Whether the feed is open only because AUTO lets it wait or cuts its dose.
pub spec fn Batch.needs_auto(self) -> Bool {
  @feed is :open(rate) and not @controller.dose_fits(@recipe, rate)
}

pub fn Batch.set_auto(edit self, is_on: Bool) {
  claim @is_auto == is_on
  claim @feed
    == if not is_on and (old self).needs_auto() { :closed(:limit, @time) } else { old @feed }

  @is_auto = is_on
  if not is_on { @feed.close_if_no_room(@recipe, @controller, @time) }
}

// This ends the batch, though it can still be stirred and cooled. A second quench does nothing.
pub fn Batch.quench(edit self) {
  claim @controller.quenched_at == some(old @controller.quenched_at else @time)
  claim @feed.is_shut_from(old @feed, :quench, @time)

  // It's instant, so nothing reacts and no heat is removed.
  claim @vessel.reacted == old @vessel.reacted and @vessel.heat == old @vessel.heat

  if not @controller.is_quenched() {
    carry_out_quench(edit @feed, edit @vessel, edit @controller, @time)
  }
}

// This takes a batch's fields, since `tick` calls it on one that doesn't meet its claims yet.
fn carry_out_quench(edit feed: Feed, edit vessel: Vessel, edit controller: Controller, time: Size) {
  proved require vessel.total() <= max_mass
  claim feed.is_shut_from(old feed, :quench, time) and controller.quenched_at == time
  claim vessel.quenched == old vessel.quenched + old vessel.layer + old vessel.mixed

  feed.shut(:quench, time)
  vessel.quench()
  controller.record_quench(time)
}

// ## Time

// Whether a run that's to go on until only `until` mg are unreacted has got there.
pub fn Batch.is_finished(self, until: Mass?) -> Bool {
  claim result == (@feed is not :open(_) and until is some(amount) and @estimate() <= amount)

  until is some(most) and @feed is :closed(_, _) and @estimate() <= most
}

// Whether `after` is `before` once it has run for `seconds`, or up to the first second at which it
// was finished. A run does nothing but its seconds, so what's claimed of one holds of each of them.
pub spec fn is_run(before: Batch, after: Batch, seconds: Int, until: Mass?) -> Bool {
  passed = after.time - before.time
  0 <= passed <= seconds
    and after == after_seconds(before, passed)
    and (passed == seconds or after.is_finished(until))
    and every earlier in 0..passed { not after_seconds(before, earlier).is_finished(until) }
}

pub fn Batch.run(edit self, seconds: Size, until: Mass? = none) {
  claim is_run(old self, self, seconds, until)

  // It's never cut short unless that was asked for, nor with feed to come or too much unreacted.
  claim if @time != old @time + seconds {
    until is some(most) and @feed is :closed(_, _) and @vessel.layer + @vessel.mixed <= most
  }

  // With no cooling, a batch stays on course for what was forecast, and isn't quenched.
  claim if old @jacket is none {
    @runaway_temperature() == (old self).runaway_temperature()
      and @controller.quenched_at == old @controller.quenched_at
  }

  for done in 0..seconds {
    invariant self == after_seconds(old self, done)
    invariant every earlier in 0..done { not after_seconds(old self, earlier).is_finished(until) }

    invariant if @jacket is none {
      @runaway_temperature() == (old self).runaway_temperature()
        and @controller.quenched_at == old @controller.quenched_at
    }

    // After a quench, the jacket that brought it about can only warm the batch further.
    invariant if @controller.quenched_at != old @controller.quenched_at {
      done > 0 and @needed_its_quench() and @is_below_jacket()
    }

    if @is_finished(until) { return }
    @tick()
  }
}

spec fn Batch.is_below_jacket(self) -> Bool {
  @jacket is some(jacket) and @vessel.heat <= @recipe.capacity * jacket
}

pub spec fn after_seconds(batch: Batch, seconds: Int) -> Batch {
  if seconds <= 0 { batch } else { after_a_second(after_seconds(batch, seconds - 1)) }
}

// A batch, with its settings, its feed and its summary, is the same however a run is split up.
pub proof fn runs_add_up(batch: Batch, first: Size, second: Size) {
  claim after_seconds(after_seconds(batch, first), second) == after_seconds(batch, first + second)

  if second > 0 { runs_add_up(batch, first, second - 1) }
}

fn after_a_second(batch: Batch) -> Batch {
  var next = copy batch
  next.tick()
  next
}

fn Batch.tick(edit self) {
  // The dose is the one that was reported, and isn't given if it would pass the limit.
  spec added = (old self).next_dose()
  claim @controller.fed == old @controller.fed + added
  claim if added > 0 { not (old @controller).would_pass_limit(@recipe, added) }

  // The controller quenches only a batch that the jacket has just warmed too far to survive.
  claim if @controller.quenched_at != old @controller.quenched_at {
    @controller.removed < old @controller.removed and @needed_its_quench()
  }

  // The feed lands, then it's stirred, then what's mixed reacts, and then the jacket acts.
  spec stirred = (old @vessel).mixed_after_stirring(old @recipe, old @stirrer, added)
  spec reacted =
    reaction(old @recipe, stirred, old @vessel.progress, (old self).temperature(), old @stirrer)
  spec reacting = reacted.0
  spec warmed = old @vessel.heat + reacting * (old @recipe).heat
  claim @vessel.reacted == old @vessel.reacted + reacting and @vessel.progress == reacted.1
  claim if @controller.quenched_at is none { @vessel.mixed == stirred - reacting }

  // The jacket has its whole effect, unless AUTO is on and that would pass the limit. Then it
  // leaves the batch just enough room for what's unreacted.
  spec unheld = if old @jacket is some(jacket) {
    warmed - heat_removed(old @recipe, old @stirrer, jacket, warmed)
  } else {
    warmed
  }

  spec unreacted = (old @vessel).unreacted() + added - reacting
  spec most_heat = (old @recipe).capacity * (old @recipe).limit - unreacted * (old @recipe).heat
  spec is_held = old @is_auto and old @controller.quenched_at is none and unheld > most_heat
  claim @vessel.heat == if is_held { most_heat } else { unheld }
  claim if is_held { warmed <= @vessel.heat }  // Holding back never cools the batch.

  // The controller takes all that's unreacted in a still batch to be a layer, and lets go of it as
  // fast as the stirrer mixes.
  claim if @controller.quenched_at is none and @stirrer == 0 {
    @controller.possible_layer == (old self).estimate()
  }

  claim if @controller.quenched_at is none and @stirrer > 0 {
    @controller.possible_layer
      == max(old @controller.possible_layer + added - @recipe.mixing_at(@stirrer), 0)
  }

  // An open feed closes just when it can't go on, and for the true cause. With AUTO on, the
  // limit isn't one.
  claim if old @feed is :open(_) and @controller.quenched_at is not none {
    @feed == :closed(:quench, @time) and @controller.quenched_at == @time
  } else {
    @feed == (old @feed).unless_blocked(@recipe, @controller, @is_auto, @time)
  }

  // The summary takes in what a status shows once the second is over, and counts its delays.
  claim @summary.temperature.follows(old @summary.temperature, @time, @temperature())
  claim @summary.forecast.follows(old @summary.forecast, @time, @forecast())
  claim @summary.unreacted.follows(old @summary.unreacted, @time, @estimate())
  claim @summary.waited == old @summary.waited + if (old self).is_waiting() { 1 } else { 0 }
  claim @summary.held_back == old @summary.held_back + if is_held { 1 } else { 0 }

  if @feed is :open(rate) {
    match @pace_at(rate) {
      :full(dose) | :slowed(dose) => {
        @vessel.pour(dose)
        @controller.record_feed(dose)
      }
      :waiting => @summary.waited += 1
    }
  }

  @vessel.stir(@recipe, @stirrer)
  prove @vessel.mixed == stirred and @vessel.temperature(@recipe) == (old self).temperature()
  @controller.record_stirring(@recipe, @stirrer, @vessel.temperature(@recipe))
  prove if @stirrer == 0 { @controller.possible_layer == (old self).estimate() }
  @vessel.react(@recipe, @stirrer)
  prove warmed <= most_heat
  if @jacket is some(jacket) {
    wanted = @vessel.cooling(@recipe, @stirrer, jacket)
    removed = if @is_auto { @controller.hold_back(@recipe, wanted) } else { wanted }
    if removed != wanted { @summary.held_back += 1 }
    @vessel.cool(removed)
    @controller.record_cooling(removed)
  }

  // The heat that the controller hasn't seen removed is just what a cooling failure would leave.
  prove if @controller.quenched_at is none {
    @controller.fed * @recipe.heat - @controller.removed + @recipe.capacity * @recipe.start
      == @vessel.heat + (@vessel.layer + @vessel.mixed) * @recipe.heat
  }

  @time += 1
  if @controller.must_quench(@recipe) {
    prove @vessel.quenched == 0 and not @is_auto and @controller.removed < old @controller.removed
    prove @vessel.heat + (@vessel.layer + @vessel.mixed) * @recipe.heat
      > @recipe.capacity * @recipe.limit
    carry_out_quench(edit @feed, edit @vessel, edit @controller, @time)
  }

  @summary.record(@time, @controller.readings(@recipe, @vessel.temperature(@recipe)))
  @feed.close_if_blocked(@recipe, @controller, @is_auto, @time)
}
