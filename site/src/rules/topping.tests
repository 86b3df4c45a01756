import ./plane { distance }

expect Topping(1) == Topping(1)
expect Topping(1) != Topping(2)

test "cherries are clear of each other and of the icing, and all of it is on the cake" (
  recipe: u16,
) {
  topping = Topping(recipe)
  icing = topping.icing().flat_map(it => it)
  expect icing.all(stretch => stretch.from.length() < 95.0)
  for i, cherry in topping.cherries {
    expect cherry.length() < 85.0
    expect icing.all(stretch => stretch.distance_to(cherry) > cherry_radius + icing_width)
    expect topping.cherries[..i].all(other => distance(cherry, other) > 3.0 * cherry_radius)
  }
}
