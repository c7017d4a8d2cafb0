expect parse("new a") == :new("a", recipe.standard)

expect parse("NEW a limit=80.5 start=-10")
  == :new("a", Recipe { ..recipe.standard, start: -10_000, limit: 80_500 })

expect parse("BOIL a") fails :unknown
expect parse("NEW") fails :args
expect parse("NEW a/b") fails :bad
expect parse("NEW a {each("color=3", "heat", "heat=1 heat=2")}") fails :args
expect parse("NEW a {each("heat=0", "heat=1.5", "charge=0", "limit=400.001", "start=")}") fails :bad
expect parse("NEW a {each("start=100", "cooling=400001")}") fails :recipe
