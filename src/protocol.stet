// Parses a line into a request. Every number's range is checked here.
import ./commands { Command, RunLength }
import ./recipe { Conductance, Degrees, HalfLife, HeatCapacity, PositiveMass, ReactionHeat, Recipe }
import ./refusal { Refusal }
import ./state { Name }
import ./units { Mass, Speed, Temperature, read_thousandths }

pub type Request =
  | new(Name, Recipe)
  | command(Name, Command)
  | status(Name)
  | summary(Name)
  | inside(Name)
  | recipe(Name)
  | drop(Name)
  | list
  | help

table Verb | arguments: Str {
  new      | "name [key=value ...]"
  feed     | "name grams-per-second"
  portion  | "name grams [AFTER fed]"
  stir     | "name percent"
  jacket   | "name degrees|OFF"
  quench   | "name"
  auto     | "name ON|OFF"
  run      | "name FOR|TO seconds [UNTIL grams]"
  status   | "name"
  summary  | "name"
  inside   | "name"
  recipe   | "name"
  drop     | "name"
  list     | ""
  help     | ""
}

pub fn usage() -> Text {
  Verb.all
    .map(verb => "{verb.name.upper_ascii()} {verb.arguments}")
    .map(line => copy line.trim_end())
    .join("; ")
}

pub fn parse(line: [u8]) -> Request fails Refusal {
  words = (line.utf8() else fail Refusal.unknown).words().list()
  first = words.first() else fail Refusal.unknown
  verb =
    Verb.all.first_where(verb => verb.name.equals_no_case_ascii(first)) else fail Refusal.unknown

  match (verb, words[1..]) {
    (:new, [name, ..]) => :new(parse_name(name), parse_recipe(words[2..]))
    (:feed, [name, rate]) => :command(parse_name(name), parse_feed(rate))
    (:portion, [name, grams]) => :command(parse_name(name), parse_portion(grams, none))
    (:portion, [name, grams, word, fed]) if word.equals_no_case_ascii("AFTER") =>
      :command(parse_name(name), parse_portion(grams, fed))
    (:stir, [name, speed]) => :command(parse_name(name), parse_stir(speed))
    (:jacket, [name, setting]) => :command(parse_name(name), parse_jacket(setting))
    (:quench, [name]) => :command(parse_name(name), :quench)
    (:auto, [name, setting]) => :command(parse_name(name), parse_auto(setting))
    (:run, [name, how, seconds]) => :command(parse_name(name), parse_run(how, seconds, none))
    (:run, [name, how, seconds, word, grams]) if word.equals_no_case_ascii("UNTIL") =>
      :command(parse_name(name), parse_run(how, seconds, grams))
    (:status, [name]) => :status(parse_name(name))
    (:summary, [name]) => :summary(parse_name(name))
    (:inside, [name]) => :inside(parse_name(name))
    (:recipe, [name]) => :recipe(parse_name(name))
    (:drop, [name]) => :drop(parse_name(name))
    (:list, []) => :list
    (:help, []) => :help
    else => fail Refusal.args
  }
}

fn parse_name(word: Str) -> Name { Name.of(word) else fail Refusal.bad }

fn parse_whole(word: Str) -> Int { word.to_int() else fail Refusal.bad }

// Reads grams as mg, or degrees as m°C.
fn parse_thousandths(word: Str) -> Int { read_thousandths(word) else fail Refusal.bad }

fn in_range<T>(take value: T?) -> T { value else fail Refusal.bad }

fn parse_feed(word: Str) -> Command {
  rate = parse_thousandths(word)
  if rate == 0 { :close_feed } else { :open_feed(in_range(PositiveMass.of(rate))) }
}

fn parse_portion(grams: Str, fed: Str?) -> Command {
  :portion(in_range(PositiveMass.of(parse_thousandths(grams))), parse_optional_mass(fed))
}

fn parse_stir(word: Str) -> Command { :stir(in_range(Speed.of(parse_whole(word)))) }

fn parse_jacket(word: Str) -> Command {
  if word.equals_no_case_ascii("OFF") { return :lose_cooling }
  :jacket(in_range(Temperature.of(parse_thousandths(word))))
}

fn parse_auto(word: Str) -> Command {
  match word.upper_ascii() {
    "ON" => :auto(true)
    "OFF" => :auto(false)
    else => fail Refusal.args
  }
}

fn parse_run(how: Str, seconds: Str, grams: Str?) -> Command {
  match how.upper_ascii() {
    "FOR" => :run_for(in_range(RunLength.of(parse_whole(seconds))), parse_optional_mass(grams))
    "TO" => :run_to(in_range(Size.of(parse_whole(seconds))), parse_optional_mass(grams))
    else => fail Refusal.args
  }
}

fn parse_optional_mass(grams: Str?) -> Mass? { in_range(Mass.of(parse_thousandths(try grams))) }

// Each word is `key=value`, and replaces that value in the standard recipe.
fn parse_recipe(words: [Str]) -> Recipe {
  var charge = recipe.standard.charge, heat = recipe.standard.heat
  var half_life = recipe.standard.half_life, doubling = recipe.standard.doubling
  var capacity = recipe.standard.capacity, cooling = recipe.standard.cooling
  var mixing = recipe.standard.mixing, margin = recipe.standard.margin
  var start = recipe.standard.start, limit = recipe.standard.limit

  var seen = Set<Text>()
  for word in words {
    (key, rest) = word.cut('=')
    value = rest else fail Refusal.args
    if not seen.add(key) { fail Refusal.args }

    match key {
      "charge" => charge = in_range(PositiveMass.of(parse_thousandths(value)))
      "heat" => heat = in_range(ReactionHeat.of(parse_whole(value)))
      "half_life" => half_life = in_range(HalfLife.of(parse_whole(value)))
      "doubling" => doubling = in_range(Degrees.of(parse_thousandths(value)))
      "capacity" => capacity = in_range(HeatCapacity.of(parse_whole(value)))
      "cooling" => cooling = in_range(Conductance.of(parse_whole(value)))
      "mixing" => mixing = in_range(PositiveMass.of(parse_thousandths(value)))
      "start" => start = in_range(Temperature.of(parse_thousandths(value)))
      "limit" => limit = in_range(Temperature.of(parse_thousandths(value)))
      "margin" => margin = in_range(Degrees.of(parse_thousandths(value)))
      else => fail Refusal.args
    }
  }

  if start >= limit or cooling > capacity { fail Refusal.recipe }
  Recipe { charge, heat, half_life, doubling, capacity, cooling, mixing, start, limit, margin }
}
