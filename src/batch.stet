// A vessel, its controller and their settings. Only this module can change a batch. This file has
// the rules that hold of every batch and every change to one, and the other files have its methods.
part batch_readings, batch_commands, batch_run, batch_second, batch_steps, batch_v1

import server/store
import ./controller { Controller, Pace }
import ./feed { Feed }
import ./recipe { PositiveMass, Recipe }
import ./refusal { Refusal }
import ./summary { Peak, Summary }
import ./units { Mass, Speed, Temperature, max_mass, min_temperature }
import ./vessel { Reaction, Vessel, heat_removed, reaction }

pub type Batch {
  pub readonly recipe: Recipe,
  pub readonly time: Size = 0,  // simulated seconds
  pub readonly feed: Feed = :closed(:command, 0),
  pub readonly stirrer: Speed = 0,
  pub readonly jacket: Temperature?,  // none in a total cooling failure
  pub readonly vessel: Vessel,
  pub readonly controller: Controller,
  pub readonly is_auto: Bool = false,  // whether the limit delays the batch, and doesn't end it
  pub readonly summary: Summary,
}
  // Every milligram that was fed is somewhere in the vessel, and none came from anywhere else.
  claim @controller.fed == @vessel.layer + @vessel.mixed + @vessel.reacted + @vessel.quenched
  claim @controller.fed <= @recipe.charge
  claim if @controller.quenched_at is none {
    @vessel.quenched == 0
  } else {
    @vessel.layer + @vessel.mixed == 0
  }

  // No heat is made or lost either, which is what the estimate rests on.
  claim @vessel.heat + @controller.removed
    == @recipe.capacity * @recipe.start + @vessel.reacted * @recipe.heat

  // If all that's really unreacted reacted now, with no cooling, the batch wouldn't pass its limit.
  claim @vessel.heat + (@vessel.layer + @vessel.mixed) * @recipe.heat
    <= @recipe.capacity * @recipe.limit
  claim if @jacket is some(jacket) { jacket <= @recipe.limit }

  // Nor is it ever colder than the coldest jacket.
  claim @vessel.heat >= @recipe.capacity * min_temperature

  // The feed is open only while the stirrer turns, the cooling works and the batch is live.
  claim if @feed is :open(_) {
    @stirrer > 0 and @jacket is not none and @controller.quenched_at is none
  }

  // The controller never overlooks a layer, and the stirrer is never turned up past 30% over one.
  claim @vessel.layer <= @controller.possible_layer <= @controller.fed
  claim every method {
    if old @vessel.layer > 0 and @stirrer > old @stirrer { @stirrer <= 30 }
  }

  // The summary shows no less than the status does, and never less than it has.
  claim Temperature.of(@vessel.temperature(@recipe)) is some(temperature)
    and @summary.covers(@controller.readings(@recipe, temperature))
  claim every method { @summary.carries_on(old @summary) }
  claim every method except [run, tick, add_portion] { @summary == old @summary }

  // Totals only grow, and but for a portion, feed goes in only as time passes with the valve open.
  claim every method {
    @recipe == old @recipe
      and @time >= old @time
      and @controller.fed >= old @controller.fed
      and @vessel.reacted >= old @vessel.reacted
      and @vessel.quenched >= old @vessel.quenched
  }
  claim every method except [add_portion] {
    if @time == old @time or old @feed is not :open(_) { @controller.fed == old @controller.fed }
  }

  // Nothing else opens the feed or changes its rate, and a closed one keeps its cause and time.
  claim every method except [open_feed] {
    @feed == old @feed or (old @feed is :open(_) and @feed is :closed(_, _))
  }

  // With AUTO off, a feed is never left waiting.
  claim every method {
    if @is_waiting() and not @is_auto { (old self).is_waiting() and not old @is_auto }
  }

  // Each setting changes only by its own command, and the contents only with time, a portion or a
  // quench.
  claim every method except [set_stirrer] { @stirrer == old @stirrer }
  claim every method except [set_jacket, lose_cooling] { @jacket == old @jacket }
  claim every method except [set_auto] { @is_auto == old @is_auto }
  claim every method except [run, tick] { @time == old @time }
  claim every method except [run, tick, add_portion, quench] {
    @vessel == old @vessel and @controller == old @controller
  }

  // Unless it's asked for, a quench comes only as time passes, to a batch that couldn't survive.
  claim every method except [quench] {
    if @controller.quenched_at != old @controller.quenched_at {
      @time > old @time and @needed_its_quench()
    }
  }

  // With AUTO on, it comes only if it's asked for.
  claim every method except [quench] {
    if old @is_auto { @controller.quenched_at == old @controller.quenched_at }
  }

  // A quench is final.
  claim every method {
    if old @controller.quenched_at is not none {
      @controller.quenched_at == old @controller.quenched_at
        and @vessel.quenched == old @vessel.quenched
    }
  }

// Whether what was quenched would have taken the batch past its limit, had it reacted uncooled.
pub spec fn Batch.needed_its_quench(self) -> Bool {
  @vessel.heat + @vessel.quenched * @recipe.heat > @recipe.capacity * @recipe.limit
}

pub fn Batch.new(recipe: Recipe) -> Batch {
  claim result.recipe == recipe and result.time == 0 and result.temperature() == recipe.start
  claim result.feed is :closed(:command, 0)
    and result.stirrer == 0
    and result.jacket == recipe.start
  claim result.controller.fed == 0 and result.controller.quenched_at is none and not result.is_auto
  claim result.has_new_summary()

  controller = Controller()
  summary = Summary(0, controller.readings(recipe, recipe.start))
  Batch { recipe, jacket: recipe.start, vessel: Vessel(recipe), controller, summary }
}

// Whether the summary covers just the present second.
pub spec fn Batch.has_new_summary(self) -> Bool {
  @summary.from == @time
    and @summary.temperature == Peak { value: @temperature(), at: @time }
    and @summary.forecast == Peak { value: @forecast(), at: @time }
    and @summary.unreacted == Peak { value: @estimate(), at: @time }
    and @summary.waited == 0
    and @summary.held_back == 0
}
