// The ranks that `enter_all` sorts by. tests/joint.tests has what a caller can see of them.

with Gates = new_locks(stripes: 3)

test "a gate that reuses a slot still ranks after those made before it" {
  dropped = Gate.new()
  earlier = Gate.new()
  _ = take dropped
  later = Gate.new()
  expect later.id.slot.index < earlier.id.slot.index
  expect later.rank.serial > earlier.rank.serial
}
