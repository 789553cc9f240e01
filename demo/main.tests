test "the first design diverges on a tie between an addition and a removal" {
  lines = report(is_later).lines().map(line => Text(line))
  expect lines[0] == "A and B have the same updates (A1, A2, B1), but disagree."
  expect lines.last() == "A2 (add(tea)) is concurrent with B1 (remove(tea))."
}

test "the second design agrees" {
  expect report(is_later_or_wanted).starts_with("The replicas agreed")
}
