// What a client can tell a vessel to do.
import ./batch { Batch, is_portion_added, is_run }
import ./feed { Cause }
import ./recipe { PositiveMass }
import ./refusal { Refusal }
import ./units { Mass, Speed, Temperature }

// Other commands wait during a run, so one covers at most a simulated day.
pub type RunLength = Int where 0 <= it <= 86_400

pub type Command =
  | open_feed(PositiveMass)
  | close_feed
  | portion(amount: PositiveMass, expected_fed: Mass?)
  | stir(Speed)
  | jacket(Temperature)
  | lose_cooling
  | quench
  | auto(Bool)
  | run_for(seconds: RunLength, until: Mass?)
  | run_to(time: Size, until: Mass?)

// Whether `after` shows that the command was obeyed, and that no other setting was touched.
pub spec fn is_carried_out(command: Command, before: Batch, after: Batch) -> Bool {
  has_stirrer = after.stirrer == before.stirrer
  has_jacket = after.jacket == before.jacket
  has_contents = after.time == before.time
    and after.vessel == before.vessel
    and after.controller == before.controller

  has_auto = after.is_auto == if command is :auto(is_on) { is_on } else { before.is_auto }

  has_auto and match command {
    :open_feed(rate) => after.feed == :open(rate) and has_stirrer and has_jacket and has_contents
    :close_feed =>
      closes_feed(:command, before, after) and has_stirrer and has_jacket and has_contents
    :portion(amount, _) => is_portion_added(before, after, amount) and has_stirrer and has_jacket
    :stir(speed) => after.stirrer == speed
      and (if speed == 0 {
        closes_feed(:stirrer, before, after)
      } else {
        after.feed == before.feed
      })
      and has_jacket
      and has_contents
    :jacket(temperature) =>
      after.jacket == temperature and after.feed == before.feed and has_stirrer and has_contents
    :lose_cooling =>
      after.jacket is none and closes_feed(:cooling, before, after) and has_stirrer and has_contents
    :quench => after.controller.quenched_at is not none
      and closes_feed(:quench, before, after)
      and after.time == before.time
      and has_stirrer
      and has_jacket
    :auto(is_on) => (if not is_on and before.needs_auto() {
      closes_feed(:limit, before, after)
    } else {
      after.feed == before.feed
    })
      and has_stirrer
      and has_jacket
      and has_contents
    :run_for(seconds, until) => is_run(before, after, seconds, until)
    :run_to(time, until) => is_run(before, after, time - before.time, until)
  }
}

spec fn closes_feed(cause: Cause, before: Batch, after: Batch) -> Bool {
  after.feed.is_shut_from(before.feed, cause, before.time)
}

// Nothing else is refused, so the commands that make a batch safer always work.
pub spec fn must_refuse(batch: Batch, command: Command) -> Bool {
  match command {
    :open_feed(rate) if batch.feed is :open(earlier) and rate <= earlier => false
    :open_feed(rate) => batch.controller.quenched_at is not none
      or batch.controller.fed == batch.recipe.charge
      or batch.stirrer == 0
      or batch.jacket is none
      or batch.controller.pace(batch.recipe, rate, batch.is_auto) is :waiting
    :portion(amount, expected_fed) => (expected_fed is some(fed) and fed != batch.controller.fed)
      or batch.controller.quenched_at is not none
      or batch.controller.fed + amount > batch.recipe.charge
      or batch.controller.would_pass_limit(batch.recipe, amount)
    :stir(speed) => batch.controller.possible_layer > 0 and speed > max(batch.stirrer, 30)
    :jacket(temperature) => temperature > batch.recipe.limit
    :run_to(time, _) => not (0 <= time - batch.time <= 86_400)
    :close_feed | :lose_cooling | :quench | :auto(_) | :run_for(_, _) => false
  }
}

pub fn apply(edit batch: Batch, command: Command) fails Refusal {
  claim if succeeds { is_carried_out(command, old batch, batch) } else { batch == old batch }
  claim fails == must_refuse(old batch, command)

  // The next claims are about harm, and cover any command that's added later.
  // A batch isn't quenched while it could survive or has AUTO on, unless that was the command.
  claim if command is not :quench
      and batch.controller.quenched_at != old batch.controller.quenched_at {
    batch.time > old batch.time and batch.needed_its_quench() and not old batch.is_auto
  }

  // A closed feed stays closed until the command to open it, and nothing goes in but a portion.
  claim if command is not :open_feed(_) and old batch.feed is :closed(_, _) {
    batch.feed == old batch.feed
      and (command is :portion(_, _) or batch.controller.fed == old batch.controller.fed)
  }

  // Asking for less feed is never refused, and it never holds up a feed that was going in.
  claim if command is :open_feed(rate) and old batch.feed is :open(earlier) and rate <= earlier {
    succeeds and batch.feed == :open(rate) and (not batch.is_waiting() or (old batch).is_waiting())
  }

  // What I weighed out is all in the vessel, or none of it is.
  claim if command is :portion(amount, _) {
    batch.vessel.total() == (old batch).vessel.total() + if succeeds { amount } else { 0 }
  }

  claim if old batch.vessel.layer > 0 { batch.stirrer <= max(old batch.stirrer, 30) }

  match command {
    :open_feed(rate) => batch.open_feed(rate)
    :close_feed => batch.close_feed()
    :portion(amount, expected_fed) => batch.add_portion(amount, expected_fed)
    :stir(speed) => batch.set_stirrer(speed)
    :jacket(temperature) => batch.set_jacket(temperature)
    :lose_cooling => batch.lose_cooling()
    :quench => batch.quench()
    :auto(is_on) => batch.set_auto(is_on)
    :run_for(seconds, until) => batch.run(seconds, until)
    :run_to(time, until) => {
      if time < batch.time { fail Refusal.past }
      batch.run(RunLength.of(time - batch.time) else fail Refusal.bad, until)
    }
  }
}
