import ./protocol

test "a recipe that's shown can be given to NEW" (recipe: Recipe) {
  expect protocol.parse("NEW a {recipe_line(recipe)}") == :new("a", recipe)
}
