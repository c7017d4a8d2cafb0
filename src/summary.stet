// The worst that a batch has shown, and how long its controller has delayed it.

// What a status shows as `temp`, `forecast` and `unreacted`.
pub data Readings { temperature: Int, forecast: Int, unreacted: Int }

// The highest that a reading has been, and the first second that showed it.
pub data Peak { value: Int, at: Size }

pub data Summary {
  from: Size,  // the first second that's covered
  temperature: Peak,
  forecast: Peak,
  unreacted: Peak,
  waited: Size,     // seconds that began with the feed waiting
  held_back: Size,  // seconds in which the jacket gave less heat than it would have
}

pub fn Summary.new(time: Size, readings: Readings) -> Summary {
  Summary {
    from: time,
    temperature: Peak { value: readings.temperature, at: time },
    forecast: Peak { value: readings.forecast, at: time },
    unreacted: Peak { value: readings.unreacted, at: time },
    waited: 0,
    held_back: 0,
  }
}

// Whether this is `earlier` once a status has shown `value` at `time`. A tie keeps the first
// second.
pub spec fn Peak.follows(self, earlier: Peak, time: Int, value: Int) -> Bool {
  @value == max(earlier.value, value)
    and @at == if @value == earlier.value { earlier.at } else { time }
}

fn Peak.record(edit self, time: Size, value: Int) {
  if value > @value { self = Peak { value, at: time } }
}

pub fn Summary.record(edit self, time: Size, readings: Readings) {
  claim @temperature.follows(old @temperature, time, readings.temperature)
  claim @forecast.follows(old @forecast, time, readings.forecast)
  claim @unreacted.follows(old @unreacted, time, readings.unreacted)
  claim @from == old @from and @waited == old @waited and @held_back == old @held_back

  @temperature.record(time, readings.temperature)
  @forecast.record(time, readings.forecast)
  @unreacted.record(time, readings.unreacted)
}

// Whether no reading is above its maximum.
pub fn Summary.covers(self, readings: Readings) -> Bool {
  readings.temperature <= @temperature.value
    and readings.forecast <= @forecast.value
    and readings.unreacted <= @unreacted.value
}

// Whether this starts where `earlier` did, and shows no less.
pub fn Summary.carries_on(self, earlier: Summary) -> Bool {
  @from == earlier.from
    and @temperature.value >= earlier.temperature.value
    and @forecast.value >= earlier.forecast.value
    and @unreacted.value >= earlier.unreacted.value
    and @waited >= earlier.waited
    and @held_back >= earlier.held_back
}
