// What a batch shows, and what its feed will do next.
part of batch

pub fn Batch.temperature(self) -> Int {
  claim result * @recipe.capacity <= @vessel.heat < (result + 1) * @recipe.capacity
  claim result <= @recipe.limit and result <= @summary.temperature.value

  @vessel.temperature(@recipe)
}

pub fn Batch.estimate(self) -> Int {
  // It's never too low, and is too high by at most 1 mg plus what would warm the batch by 1 m°C.
  spec excess = result - (@vessel.layer + @vessel.mixed)
  claim excess >= 0 and (excess - 1) * @recipe.heat < @recipe.capacity
  claim result <= @summary.unreacted.value

  @controller.unreacted(@recipe, @temperature())
}

// What the thermometer would really come to show if the cooling failed now.
spec fn Batch.runaway_temperature(self) -> Int {
  (@vessel.heat + (@vessel.layer + @vessel.mixed) * @recipe.heat).floor_div(@recipe.capacity)
}

pub fn Batch.forecast(self) -> Int {
  claim @runaway_temperature() <= result <= @runaway_temperature() + 1
  claim result <= @recipe.limit and result <= @summary.forecast.value

  @controller.readings(@recipe, @temperature()).forecast
}

// The ingredient that's still to be fed.
pub fn Batch.stock(self) -> Int {
  claim result + @vessel.layer + @vessel.mixed + @vessel.reacted + @vessel.quenched
    == @recipe.charge

  @recipe.charge - @controller.fed
}

// What the feed would do in the next second, if it were open at `rate`.
pub fn Batch.pace_at(self, rate: PositiveMass) -> Pace { @controller.pace(@recipe, rate, @is_auto) }

// Whether the feed is open, but its next dose doesn't fit below the limit, and isn't cut to fit.
pub fn Batch.is_waiting(self) -> Bool {
  claim result == (@feed is :open(rate) and @controller.pace(@recipe, rate, @is_auto) is :waiting)

  // With AUTO on, it never waits with room to spare, whatever its rate.
  claim if result and @is_auto {
    10 * (@recipe.limit - @forecast()) < @recipe.margin or @controller.would_pass_limit(@recipe, 1)
  }

  @feed is :open(rate) and @pace_at(rate) is :waiting
}

// The mg that will be fed in the next second.
pub fn Batch.next_dose(self) -> Mass {
  // It's what the controller allows of the rate that was asked for.
  claim if @feed is :open(rate)
      and @controller.pace(@recipe, rate, @is_auto) is :full(dose) | :slowed(dose) {
    result == dose
  } else {
    result == 0
  }

  claim result <= @stock() and (result == 0 or not @controller.would_pass_limit(@recipe, result))

  :open(rate) = @feed else return 0
  match @pace_at(rate) {
    :full(dose) | :slowed(dose) => dose
    :waiting => 0
  }
}
