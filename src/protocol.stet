// Parses a line into a request. Every number's range is checked here.
import ./recipe { Conductance, Degrees, HalfLife, HeatCapacity, PositiveMass, ReactionHeat, Recipe }
import ./refusal { Refusal }
import ./state { Name }
import ./units { Temperature, read_thousandths }

pub type Request = new(Name, Recipe) | recipe(Name)

table Verb | word: Str {
  new      | "NEW"
  recipe   | "RECIPE"
}

pub fn parse(line: [u8]) -> Request fails Refusal {
  words = (line.utf8() else fail Refusal.unknown).words().list()
  first = words.first() else fail Refusal.unknown
  verb =
    Verb.all.first_where(verb => verb.word.equals_no_case_ascii(first)) else fail Refusal.unknown

  match (verb, words[1..]) {
    (:new, [name, ..]) => :new(parse_name(name), parse_recipe(words[2..]))
    (:recipe, [name]) => :recipe(parse_name(name))
    else => fail Refusal.args
  }
}

fn parse_name(word: Str) -> Name { Name.of(word) else fail Refusal.bad }

fn whole(word: Str) -> Int { word.to_int() else fail Refusal.bad }

fn fine(word: Str) -> Int { read_thousandths(word) else fail Refusal.bad }

fn in_range<T>(take value: T?) -> T { value else fail Refusal.bad }

// Each word is `key=value`, and replaces that part of the standard recipe.
fn parse_recipe(words: [Str]) -> Recipe {
  var charge = recipe.standard.charge, heat = recipe.standard.heat
  var half_life = recipe.standard.half_life, doubling = recipe.standard.doubling
  var capacity = recipe.standard.capacity, cooling = recipe.standard.cooling
  var mixing = recipe.standard.mixing, margin = recipe.standard.margin
  var start = recipe.standard.start, limit = recipe.standard.limit

  var seen = Set<Text>()
  for word in words {
    (key, rest) = word.cut('=')
    value = rest else fail Refusal.args
    if not seen.add(key) { fail Refusal.args }

    match key {
      "charge" => charge = in_range(PositiveMass.of(fine(value)))
      "heat" => heat = in_range(ReactionHeat.of(whole(value)))
      "half_life" => half_life = in_range(HalfLife.of(whole(value)))
      "doubling" => doubling = in_range(Degrees.of(fine(value)))
      "capacity" => capacity = in_range(HeatCapacity.of(whole(value)))
      "cooling" => cooling = in_range(Conductance.of(whole(value)))
      "mixing" => mixing = in_range(PositiveMass.of(fine(value)))
      "start" => start = in_range(Temperature.of(fine(value)))
      "limit" => limit = in_range(Temperature.of(fine(value)))
      "margin" => margin = in_range(Degrees.of(fine(value)))
      else => fail Refusal.args
    }
  }

  if start >= limit or cooling > capacity { fail Refusal.recipe }
  Recipe { charge, heat, half_life, doubling, capacity, cooling, mixing, start, limit, margin }
}
