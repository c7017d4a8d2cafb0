import ./units { decimal }

expect parse("new a") == :new("a", recipe.standard)

expect parse("NEW a limit=80.5 start=-10")
  == :new("a", Recipe { ..recipe.standard, start: -10_000, limit: 80_500 })

expect parse("BOIL a") fails :unknown
expect parse("NEW") fails :args
expect parse("NEW a/b") fails :bad
expect parse("NEW a {each("color=3", "heat", "heat=1 heat=2")}") fails :args
expect parse("NEW a {each("heat=0", "heat=1.5", "charge=0", "limit=400.001", "start=")}") fails :bad
expect parse("NEW a {each("start=100", "cooling=400001")}") fails :recipe

expect parse("FEED a 2.5") == :command("a", :open_feed(2_500))
expect parse("FEED a 0") == :command("a", :close_feed)
expect parse("JACKET a -5") == :command("a", :jacket(-5_000))
expect parse("jacket a off") == :command("a", :lose_cooling)
expect parse("RUN a for 60") == :command("a", :run_for(60, none))
expect parse("RUN a TO 90000") == :command("a", :run_to(90_000, none))

expect parse(
  each("FEED a", "RUN a 60", "RUN a BY 60", "STATUS a b", "SUMMARY", "SUMMARY a b")
) fails :args

expect parse("FEED a {each("-1", "0.0001", "nan", "99999999999999999999")}") fails :bad
expect parse(each("STIR a 101", "JACKET a -50.001", "RUN a FOR 86401", "RUN a TO -1")) fails :bad

// Grams and degrees may have an exponent, but are never rounded. Whole numbers may not.
expect parse("FEED a {each("1e3", "+1000", "1000.", "1000.0000")}") == parse("FEED a 1000")
expect parse("JACKET a -25e-3") == :command("a", :jacket(-25))
expect parse(each("FEED a 1e-4", "FEED a 1e999", "STIR a 1e2", "NEW a heat=2e3")) fails :bad

expect parse([0xff, ' ', 'a']) fails :unknown
expect parse(" ") fails :unknown

// Only request words may be in either case.
expect parse("Quench a") == :command("a", :quench)
expect parse("STATUS A") fails :bad
expect parse("NEW a HEAT=1") fails :args

expect parse("DROP {"a".repeat(32)}") == :drop("a".repeat(32))
expect parse("DROP a-z_09") == :drop("a-z_09")
expect parse("DROP {"a".repeat(33)}") fails :bad

expect parse("auto a on") == :command("a", :auto(true))
expect parse(each("AUTO a MAYBE", "AUTO a", "AUTO a 1", "AUTO a ON OFF")) fails :args

expect parse("run a for 60 until 0") == :command("a", :run_for(60, 0))
expect parse("RUN a TO 9 UNTIL 1e7") == :command("a", :run_to(9, 10_000_000_000))
expect parse("RUN a FOR 5 {each("UNTIL", "WHILE 5", "5 UNTIL", "UNTIL 5 6")}") fails :args
expect parse("RUN a BY 5 UNTIL 5") fails :args
expect parse("RUN a FOR 5 UNTIL {each("-1", "0.0001", "10000000.001", "done")}") fails :bad
expect parse("RUN a FOR 86401 UNTIL 5") fails :bad

expect parse("portion a 0.001") == :command("a", :portion(1, none))
expect parse("PORTION a 1e7") == :command("a", :portion(10_000_000_000, none))
expect parse(each("PORTION", "PORTION a", "PORTION a 5 5")) fails :args
expect parse("PORTION a {each("0", "-0", "-1", "0.0001", "10000000.001", "all")}") fails :bad

expect parse("portion a 5 after 0") == :command("a", :portion(5_000, 0))
expect parse("PORTION a 5 AFTER 1e7") == :command("a", :portion(5_000, 10_000_000_000))
expect parse("PORTION a 5 {each("AFTER", "BEFORE 0", "0 AFTER", "AFTER 0 0")}") fails :args
expect parse("PORTION a 5 AFTER {each("-1", "0.0001", "10000000.001", "none")}") fails :bad
expect parse("PORTION a 0 AFTER 0") fails :bad

fn optional_words(word: Str, amount: Mass?) -> Text {
  mass = amount else return ""
  " {word} {decimal(mass)}"
}

test "every command is read as it was written" (command: Command) {
  line = match command {
    :open_feed(rate) => "FEED a {decimal(rate)}"
    :close_feed => "FEED a 0.000"
    :portion(amount, fed) => "PORTION a {decimal(amount)}{optional_words("AFTER", fed)}"
    :stir(speed) => "STIR a {speed}"
    :jacket(temperature) => "JACKET a {decimal(temperature)}"
    :lose_cooling => "JACKET a OFF"
    :quench => "QUENCH a"
    :auto(is_on) => if is_on { "AUTO a ON" } else { "AUTO a OFF" }
    :run_for(seconds, until) => "RUN a FOR {seconds}{optional_words("UNTIL", until)}"
    :run_to(time, until) => "RUN a TO {time}{optional_words("UNTIL", until)}"
  }

  expect parse(line) == :command("a", command)
}

test "a recipe's defaults are those in README.md" {
  expect parse("NEW a") == parse(
    "NEW a charge=40000 heat=2000 half_life=1800 doubling=8 capacity=400000 cooling=1500 "
      + "mixing=100 start=60 limit=100 margin=10"
  )
}

test "a recipe's ranges are those in README.md" {
  (key, too_low, lowest, highest, too_high) = each(
    ("charge", "0", "0.001", "10000000", "10000000.001"),
    ("heat", "0", "1", "20000", "20001"),
    ("half_life", "0", "1", "1000000000", "1000000001"),
    ("doubling", "0.999", "1", "100", "100.001"),
    ("cooling=1 capacity", "0", "1", "100000000", "100000001"),
    ("capacity=100000000 cooling", "0", "1", "100000000", "100000001"),
    ("mixing", "0", "0.001", "10000000", "10000000.001"),
    ("limit=400 start", "-50.001", "-50", "399.999", "400.001"),
    ("start=-50 limit", "-50.001", "-49.999", "400", "400.001"),
    ("margin", "0.999", "1", "100", "100.001"),
  )
  for value in [lowest, highest] { expect parse("NEW a {key}={value}") succeeds }
  for value in [too_low, too_high] { expect parse("NEW a {key}={value}") fails :bad }
}

expect usage().starts_with("NEW name [key=value ...]; FEED name grams-per-second; ")
expect usage().contains("; AUTO name ON|OFF; RUN name FOR|TO seconds [UNTIL grams]; ")
expect usage().contains("; PORTION name grams [AFTER fed]; ")
expect usage().contains("; SUMMARY name; ")
expect usage().ends_with("; DROP name; LIST; HELP")
