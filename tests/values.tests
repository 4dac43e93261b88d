import inhabit { Member, Value }
import random

fn zero() -> Value { :primitive("Int", "0") }
fn member(name: Str, take value: Value) -> Member { Member { name, value: Frozen.of(value) } }

fn pair() -> Value {
  :record("Pair", [member("left", zero()), member("right", :absent)])
}

test "each kind of value prints" {
  expect "{pair()}" == `Pair { left: 0, right: none }`
  expect "{Value.record("Unit", [])}" == `Unit {}`
  expect "{Value.variant("Tree", "leaf", [])}" == "Tree.leaf"
  expect "{Value.variant("Tree", "node", [member("size", zero())])}" == `Tree.node { size: 0 }`
  expect "{Value.present(Frozen.of(zero()))}" == "some(0)"
  expect "{Value.list([])}" == "[]"
  expect "{Value.list([Frozen.of(zero()), Frozen.of(Value.absent)])}" == "[0, none]"
}

test "every member and item prints, in order" {
  names = ["a", "b", "c", "d", "e"]
  members = names.map(name => member(name, :primitive("Text", name.upper_ascii())))
  expect "{Value.record("R", members)}" == `R { a: A, b: B, c: C, d: D, e: E }`
  expect "{Value.variant("V", "x", members)}" == `V.x { a: A, b: B, c: C, d: D, e: E }`
  expect "{Value.list(members.map(each => each.value))}" == "[A, B, C, D, E]"
}

test "a value is abridged only if it has more nodes than the limit" {
  expect pair().abridged(0) == "..."
  expect pair().abridged(2) == `Pair { left: 0, right: ...`
  expect pair().abridged(3) == "{pair()}"
}

// The model. It prints the whole value, with a | before each node.
fn marked(value: Value) -> Text {
  "|" + match value {
    :primitive(_, literal) => literal
    :record(name, []) => "{name} \{}"
    :record(name, members) => "{name} {marked_members(members)}"
    :variant(name, case, []) => "{name}.{case}"
    :variant(name, case, members) => "{name}.{case} {marked_members(members)}"
    :absent => "none"
    :present(inner) => "some({marked(inner)})"
    :list(items) => "[{items.map(item => marked(item)).join(", ")}]"
  }
}

fn marked_members(members: [Member]) -> Text {
  "\{ {members.map(each => "{each.name}: {marked(each.value)}").join(", ")} }"
}

fn random_value(edit rng: random.Rng, depth: Int) -> Value {
  if depth == 0 {
    return if rng.below(2) == 0 { zero() } else { :absent }
  }

  members = List.filled_by(rng.below(4), at => member("f{at}", random_value(edit rng, depth - 1)))
  match rng.below(4) {
    0 => :record("R", members)
    1 => :variant("V", "c", members)
    2 => :list(members.map(each => each.value))
    else => :present(Frozen.of(random_value(edit rng, depth - 1)))
  }
}

test "an abridged value is the whole text, up to the first node that's left out" (seed: u64) {
  var rng = random.new(seed)
  value = random_value(edit rng, rng.below(5))
  whole = marked(value)
  pieces = whole.split('|').list()
  expect value.abridged(pieces.size - 1) == pieces.join("")
  for nodes in 0..pieces.size - 1 {
    expect value.abridged(nodes) == pieces[..nodes + 1].join("") + "..."
  }
}

test "a very deep value prints" {
  var value = zero()
  for _ in 0..500_000 { value = :list([Frozen.of(value)]) }
  expect "{value}" == "[".repeat(500_000) + "0" + "]".repeat(500_000)
}
