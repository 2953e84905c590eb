import ./chains { crew, gate_end, padlock, post_end, power }

test "a company is a party if it's listed or has a padlock, and an unknown owner never is" {
  fiber = Owner.company("fiber")
  padlocks = [
    padlock(:landowner, post_end, 1),
    padlock(:unknown, 1, 2),
    padlock(power, 2, gate_end),
    padlock(fiber, 2, 3),
    padlock(fiber, 3, 3),
  ]

  parties = at_gate(["power", "crew"], padlocks)
  expect parties == [:landowner, power, crew, fiber]
  expect companies_at_gate(["power", "crew"], padlocks) == ["power", "crew", "fiber"]
  expect parties.map(party => verdict(padlocks, party))
    == [:gets_through, :gets_through, :no_padlock, :bypassed]
  expect locked_out(["power", "crew"], padlocks) == [crew, fiber]
}
