// A run, which is nothing but its seconds.
part of batch

// Whether a run that's to go on until only `until` mg are unreacted has got there.
pub fn Batch.is_finished(self, until: Mass?) -> Bool {
  claim result == (@feed is not :open(_) and until is some(amount) and @estimate() <= amount)

  until is some(most) and @feed is :closed(_, _) and @estimate() <= most
}

// Whether `after` is `before` once it has run for `seconds`, or up to the first second at which it
// was finished. A run does nothing but its seconds, so what's claimed of one holds of each of them.
pub spec fn is_run(before: Batch, after: Batch, seconds: Int, until: Mass?) -> Bool {
  passed = after.time - before.time
  0 <= passed <= seconds
    and after == after_seconds(before, passed)
    and (passed == seconds or after.is_finished(until))
    and every earlier in 0..passed { not after_seconds(before, earlier).is_finished(until) }
}

pub fn Batch.run(edit self, seconds: Size, until: Mass? = none) {
  claim is_run(old self, self, seconds, until)

  // It's never cut short unless that was asked for, nor with feed to come or too much unreacted.
  claim if @time != old @time + seconds {
    until is some(most) and @feed is :closed(_, _) and @vessel.layer + @vessel.mixed <= most
  }

  // With no cooling, a batch stays on course for what was forecast, and isn't quenched.
  claim if old @jacket is none {
    @runaway_temperature() == (old self).runaway_temperature()
      and @controller.quenched_at == old @controller.quenched_at
  }

  for done in 0..seconds {
    invariant self == after_seconds(old self, done)
    invariant every earlier in 0..done { not after_seconds(old self, earlier).is_finished(until) }

    invariant if @jacket is none {
      @runaway_temperature() == (old self).runaway_temperature()
        and @controller.quenched_at == old @controller.quenched_at
    }

    // After a quench, the jacket that brought it about can only warm the batch further.
    invariant if @controller.quenched_at != old @controller.quenched_at {
      done > 0 and @needed_its_quench() and @is_below_jacket()
    }

    if @is_finished(until) { return }
    @tick()
  }
}

spec fn Batch.is_below_jacket(self) -> Bool {
  @jacket is some(jacket) and @vessel.heat <= @recipe.capacity * jacket
}

pub spec fn after_seconds(batch: Batch, seconds: Int) -> Batch {
  if seconds <= 0 { batch } else { after_a_second(after_seconds(batch, seconds - 1)) }
}

// A batch, with its settings, its feed and its summary, is the same however a run is split up.
pub proof fn runs_add_up(batch: Batch, first: Size, second: Size) {
  claim after_seconds(after_seconds(batch, first), second) == after_seconds(batch, first + second)

  if second > 0 { runs_add_up(batch, first, second - 1) }
}

fn after_a_second(batch: Batch) -> Batch {
  var next = copy batch
  next.tick()
  next
}
