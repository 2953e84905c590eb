import ./chains { gate_end, landowner_alone, padlock, post_end, power, row_of_both }

fn reasons_for(
  padlocks: List<Padlock>,
  age: Duration = 1h,
  has_open_report: Bool = false,
) -> List<Reason> {
  to_visit(Facts { companies: ["power"], latest: Sighting { padlocks, age }, has_open_report })
}

test "a sound gate needs no visit until 365 days have passed" {
  expect reasons_for(row_of_both(power), age: each(-1h, 0s, 8760h - 1s)).is_empty()
  expect reasons_for(row_of_both(power), age: 8760h) == [:overdue]
}

test "each fault is found by itself" {
  expect reasons_for(landowner_alone()) == [:locked_out]
  expect reasons_for([]) == [:standing_open]
  expect reasons_for(row_of_both(power), has_open_report: true) == [:reported]
  expect reasons_for(row_of_both(power) + [padlock(:unknown, 1, 1)]) == [:unknown_padlock]
  expect to_visit(Facts { companies: [], latest: none, has_open_report: false })
    == [:never_recorded]
}

test "several faults are given with the most urgent first" {
  expect reasons_for([padlock(:unknown, post_end, gate_end)], age: 9000h, has_open_report: true)
    == [:locked_out, :reported, :unknown_padlock, :overdue]
  expect to_visit(Facts { companies: [], latest: none, has_open_report: true })
    == [:reported, :never_recorded]
}
