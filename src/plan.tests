test "a full plan refuses a new name, and still lets a pitch be changed or removed" {
  var plan = Plan.new()
  for number in 0..1_000 { expect plan.set("p{number.zero_pad(3)}", 3) }

  expect plan.set("one-more", 3) fails :full
  expect not plan.set("p000", 3)
  expect not plan.set("none", none)
  expect plan.set("p000", 4)
  expect plan.set("p999", none)
  expect plan.set("one-more", 3)
}
