// What a client can tell a vessel to do.
import ./batch { Batch }
import ./recipe { PositiveMass }
import ./refusal { Refusal }
import ./units { Speed, Temperature }

// Other commands wait during a run, so one covers at most a simulated day.
pub type RunLength = Int where 0 <= it <= 86_400

pub type Command =
  | open_feed(PositiveMass)
  | close_feed
  | stir(Speed)
  | jacket(Temperature)
  | lose_cooling
  | quench
  | run_for(RunLength)
  | run_to(Size)

pub fn apply(edit batch: Batch, command: Command) fails Refusal {
  match command {
    :open_feed(rate) => batch.open_feed(rate)
    :close_feed => batch.close_feed()
    :stir(speed) => batch.set_stirrer(speed)
    :jacket(temperature) => batch.set_jacket(temperature)
    :lose_cooling => batch.lose_cooling()
    :quench => batch.quench()
    :run_for(seconds) => batch.run(seconds)
    :run_to(time) => {
      if time < batch.time { fail Refusal.past }
      batch.run(RunLength.of(time - batch.time) else fail Refusal.bad)
    }
  }
}
