import inhabit { Member, Value }

fn zero() -> Value { :primitive("Int", "0") }
fn member(name: Str, take value: Value) -> Member { Member { name, value: Frozen.of(value) } }

fn pair() -> Value {
  :record("Pair", [member("left", zero()), member("right", :absent)])
}

test "each kind of value prints" {
  expect "{pair()}" == `Pair { left: 0, right: none }`
  expect "{Value.record("Unit", [])}" == `Unit {}`
  expect "{Value.variant("Tree", "leaf", [])}" == "Tree.leaf"
  expect "{Value.variant("Tree", "node", [member("size", zero())])}" == `Tree.node { size: 0 }`
  expect "{Value.present(Frozen.of(zero()))}" == "some(0)"
  expect "{Value.list([])}" == "[]"
  expect "{Value.list([Frozen.of(zero()), Frozen.of(Value.absent)])}" == "[0, none]"
}

test "every member and item prints, in order" {
  names = ["a", "b", "c", "d", "e"]
  members = names.map(name => member(name, :primitive("Text", name.upper_ascii())))
  expect "{Value.record("R", members)}" == `R { a: A, b: B, c: C, d: D, e: E }`
  expect "{Value.variant("V", "x", members)}" == `V.x { a: A, b: B, c: C, d: D, e: E }`
  expect "{Value.list(members.map(each => each.value))}" == "[A, B, C, D, E]"
}

test "a value is abridged only if it has more nodes than the limit" {
  expect pair().abridged(0) == "..."
  expect pair().abridged(2) == `Pair { left: 0, right: ...`
  expect pair().abridged(3) == "{pair()}"
}

test "a very deep value prints" {
  var value = zero()
  for _ in 0..500_000 { value = :list([Frozen.of(value)]) }
  expect "{value}" == "[".repeat(500_000) + "0" + "]".repeat(500_000)
}
