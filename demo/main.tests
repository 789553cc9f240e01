test "the first design diverges on a tie between an addition and a removal" {
  lines = report(is_later).lines().map(line => Text(line))
  expect lines[0] == "A and B have the same updates (A1, B1, A2), but disagree."
  expect lines.last() == "B1 (add(jam)) is concurrent with A2 (remove(jam))."
}

test "the second design agrees" {
  expect report(is_later_or_wanted).starts_with("The replicas agreed")
}
