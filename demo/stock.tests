test "keeping the larger count loses a purchase" {
  expect keeping_the_larger().lines()[..3] == [
    "A has these updates (A1, B1), and shows the wrong thing.",
    "  A shows 1",
    "  A should show 2",
  ]
}

test "sending amounts is right, until two shops sell the last one" {
  expect only_buying().starts_with("The replicas were right")
  expect selling_too().lines()[0].ends_with(`and breaks the rule "never negative".`)
}
