// Words the replies, as `key=value` pairs.
import ./recipe { Recipe }
import ./units { thousandths }

// These are the words that NEW takes.
pub fn recipe_line(recipe: Recipe) -> Text {
  [
    "charge={thousandths(recipe.charge)}",
    "heat={recipe.heat}",
    "half_life={recipe.half_life}",
    "doubling={thousandths(recipe.doubling)}",
    "capacity={recipe.capacity}",
    "cooling={recipe.cooling}",
    "mixing={thousandths(recipe.mixing)}",
    "start={thousandths(recipe.start)}",
    "limit={thousandths(recipe.limit)}",
    "margin={thousandths(recipe.margin)}",
  ].join(" ")
}
