import ./passage { padlock }

fn reasons_for(
  padlocks: List<Padlock>,
  age: Duration = 1h,
  has_open_report: Bool = false,
) -> List<Reason> {
  to_visit(Facts { companies: ["power"], latest: Sighting { padlocks, age }, has_open_report })
}

fn sound_chain() -> List<Padlock> {
  [padlock(:landowner, 0, 1), padlock(:company("power"), 1, 9)]
}

test "a sound gate needs no visit until 365 days have passed" {
  expect reasons_for(sound_chain(), age: each(-1h, 0s, 8760h - 1s)).is_empty()
  expect reasons_for(sound_chain(), age: 8760h) == [:overdue]
}

test "each fault is found by itself" {
  expect reasons_for([padlock(:landowner, 0, 9)]) == [:locked_out]
  expect reasons_for([]) == [:standing_open]
  expect reasons_for(sound_chain(), has_open_report: true) == [:reported]
  expect reasons_for(sound_chain() + [padlock(:unknown, 1, 1)]) == [:unknown_padlock]
  expect to_visit(Facts { companies: [], latest: none, has_open_report: false })
    == [:never_recorded]
}

test "several faults are given with the most urgent first" {
  expect reasons_for([padlock(:unknown, 0, 9)], age: 9000h, has_open_report: true)
    == [:locked_out, :reported, :unknown_padlock, :overdue]
  expect to_visit(Facts { companies: [], latest: none, has_open_report: true })
    == [:reported, :never_recorded]
}
