test "a cost is given to the cent, and crates with no price aren't free" {
  expect cost(Cost.of(305, 17.50)) == "€5,337.50" and cost(Cost.of(3, 0.35)) == "€1.05"
  expect cost(Cost.of(99_999 * 105, 9_999.99)) == "€104,998,845,001.05"
  expect cost(Cost.of(5, 0)) == "€0.00" and cost(Cost.of(5, none)) == "No price"
}
