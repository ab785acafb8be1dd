test "two forms have one rule at most, whichever way it goes" {
  (o, u, w) =
    (Rule { ours: "o", other: "u" }, Rule { ours: "u", other: "o" }, Rule { ours: "w", other: "u" })
  var agreements = Agreements()
  for rule in [o, w, u] { agreements.put_rule(rule) }
  expect agreements.rules == [u, w] and agreements.rule_like(o) == u
  agreements.remove_rule(u)
  expect agreements.rules == [w] and agreements.rule_like(o) is none
}

test "a rule has two different forms, which are letters or nothing" {
  for (ours, other) in [("o", "u"), ("", "h"), ("ch'", ""), ("ñ", "n")] {
    expect Rule { ours, other }.has_two_forms()
  }

  for (ours, other) in [("o", "o"), ("", ""), ("o u", "u"), ("o", "u-")] {
    expect not Rule { ours, other }.has_two_forms()
  }
}
