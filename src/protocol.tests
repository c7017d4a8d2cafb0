expect parse("new a") == :new("a", recipe.standard)

expect parse("NEW a limit=80.5 start=-10")
  == :new("a", Recipe { ..recipe.standard, start: -10_000, limit: 80_500 })

expect parse("BOIL a") fails :unknown
expect parse("NEW") fails :args
expect parse("NEW a/b") fails :bad
expect parse("NEW a {each("color=3", "heat", "heat=1 heat=2")}") fails :args
expect parse("NEW a {each("heat=0", "heat=1.5", "charge=0", "limit=400.001", "start=")}") fails :bad
expect parse("NEW a {each("start=100", "cooling=400001")}") fails :recipe

expect parse("FEED a 2.5") == :command("a", :open_feed(2_500))
expect parse("FEED a 0") == :command("a", :close_feed)
expect parse("JACKET a -5") == :command("a", :jacket(-5_000))
expect parse("jacket a off") == :command("a", :lose_cooling)
expect parse("RUN a for 60") == :command("a", :run_for(60))
expect parse("RUN a TO 90000") == :command("a", :run_to(90_000))

expect parse(each("FEED a", "RUN a 60", "RUN a BY 60", "STATUS a b")) fails :args
expect parse("FEED a {each("-1", "0.0001", "nan", "99999999999999999999")}") fails :bad
expect parse(each("STIR a 101", "JACKET a -50.001", "RUN a FOR 86401", "RUN a TO -1")) fails :bad

expect usage().starts_with("NEW name [key=value ...]; FEED name grams-per-second; ")
expect usage().ends_with("; DROP name; LIST; HELP")
