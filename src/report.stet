// Words the replies, as `key=value` pairs.
import ./batch { Batch }
import ./recipe { Recipe }
import ./summary { Peak, Summary }
import ./units { thousandths }

// What the controller knows.
pub fn status_line(batch: Batch) -> Text {
  [
    "time={batch.time}",
    "temp={thousandths(batch.temperature())}",
    "forecast={thousandths(batch.forecast())}",
    "limit={thousandths(batch.recipe.limit)}",
    "unreacted={thousandths(batch.estimate())}",
    "possible_layer={thousandths(batch.controller.possible_layer)}",
    "fed={thousandths(batch.controller.fed)}",
    "stock={thousandths(batch.stock())}",
    "removed={thousandths(batch.controller.removed)}",
    "stirrer={batch.stirrer}",
    "jacket={batch.jacket.map(jacket => thousandths(jacket)) else "off"}",
    "quenched_at={batch.controller.quenched_at.map(time => "{time}") else "none"}",
    "auto={if batch.is_auto { "on" } else { "off" }}",
    feed_words(batch),
  ].join(" ")
}

fn feed_words(batch: Batch) -> Text {
  match batch.feed {
    :open(rate) => match batch.pace_at(rate) {
      :full(dose) => "feed=open rate={thousandths(dose)}"
      :slowed(dose) => "feed=slowed rate={thousandths(dose)}"
      :waiting => "feed=waiting"
    }
    :closed(cause, at) => "feed=closed cause={cause.name} since={at}"
  }
}

pub fn summary_line(summary: Summary) -> Text {
  [
    "from={summary.from}",
    peak_words("max_temp", summary.temperature),
    peak_words("max_forecast", summary.forecast),
    peak_words("max_unreacted", summary.unreacted),
    "waited={summary.waited}",
    "held_back={summary.held_back}",
  ].join(" ")
}

fn peak_words(key: Str, peak: Peak) -> Text { "{key}={thousandths(peak.value)} {key}_at={peak.at}" }

// Where the ingredient really is, which the controller can't see.
pub fn inside_line(batch: Batch) -> Text {
  [
    "layer={thousandths(batch.vessel.layer)}",
    "mixed={thousandths(batch.vessel.mixed)}",
    "reacted={thousandths(batch.vessel.reacted)}",
    "quenched={thousandths(batch.vessel.quenched)}",
  ].join(" ")
}

// These are the words that NEW takes.
pub fn recipe_line(recipe: Recipe) -> Text {
  [
    "charge={thousandths(recipe.charge)}",
    "heat={recipe.heat}",
    "half_life={recipe.half_life}",
    "doubling={thousandths(recipe.doubling)}",
    "capacity={recipe.capacity}",
    "cooling={recipe.cooling}",
    "mixing={thousandths(recipe.mixing)}",
    "start={thousandths(recipe.start)}",
    "limit={thousandths(recipe.limit)}",
    "margin={thousandths(recipe.margin)}",
  ].join(" ")
}
