fn enrollment_of(years: Years) -> Enrollment { Enrollment { years, code_hash: [0; 32] } }

test "a full roll refuses a new vendor, and still updates one who is on it" {
  var roll = Roll.new()
  for number in 0..10_000 { roll.enroll("v{number}", enrollment_of(0)) }
  expect roll.enroll("ann", enrollment_of(0)) fails :full

  roll.enroll("v0", enrollment_of(1))
  expect roll.vendors.size == 10_000 and roll.vendors["v0"].years == 1
}
