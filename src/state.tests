// No request breaks the rule in `State.rules`, so these tests break it on purpose.

fn is_allowed(was: Batch?, now: Batch?) -> Bool {
  var before = State {}
  if was is some(batch) { before.batches.put("a", batch) }
  var after = copy before, tx = saved_state.fake_tx("", Moment.epoch())
  if now is some(batch) { after.batches.put("a", batch) } else { after.batches.remove("a") }
  saved_state.run_rules(before, after, edit tx)
  tx.broken_rule is none
}

fn batch_after(history: [Command]) -> Batch {
  var batch = Batch(recipe.standard)
  for command in history { commands.apply(edit batch, command) }
  batch
}

test "a vessel may be made, carried on and dropped" {
  fed = batch_after([:stir(100), :open_feed(10_000), :run_for(10, none)])
  expect is_allowed(none, batch_after([]))
  expect is_allowed(batch_after([]), fed)
  expect is_allowed(fed, none)
}

test "a vessel's clock, feed and reaction can't be wound back" {
  expect not is_allowed(batch_after([:run_for(2, none)]), batch_after([:run_for(1, none)]))

  // The first has fed more, and more of the second has reacted.
  hasty = batch_after([:stir(1), :open_feed(20_000), :run_for(10, none)])
  steady = batch_after([:stir(100), :open_feed(10_000), :run_for(10, none)])
  expect not is_allowed(hasty, steady) and not is_allowed(steady, hasty)
}

test "a vessel's recipe and its quench are final" {
  expect not is_allowed(batch_after([]), Batch(Recipe { ..recipe.standard, limit: 200_000 }))
  expect not is_allowed(batch_after([:quench]), batch_after([]))
}

test "a vessel's summary can't be lowered" {
  warmed = batch_after([:jacket(70_000), :run_for(10, none)])
  steady = batch_after([:run_for(10, none)])
  expect is_allowed(steady, warmed) and not is_allowed(warmed, steady)
}

test "the server holds 10,000 vessels, and dropping one makes room" {
  var state = State {}
  for n in 0..10_000 { _ = state.add("{n}", recipe.standard) }
  expect state.add("extra", recipe.standard) fails :full
  state.remove("0")
  _ = state.add("extra", recipe.standard)
}
