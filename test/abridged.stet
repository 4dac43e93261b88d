// README.md promises that the time `abridged` takes depends on what's printed, and not on what's
// left out. This prints the starts of very wide values many times.

import inhabit { Member, Schema, Value, field, primitive, record, values }
import random
import tasks

import ./support/checks { check, most_types }

const wide = 100_000
const repeats = 5_000

// The printing takes about a hundredth of this.
const limits = tasks.Limits { cpu: :total(1s) }

// Puts a value near the start of a new one, which has few other children or very many.
fn wrapped(inner: Frozen<Value>, edit rng: random.Rng) -> Value {
  var children = List.filled(if rng.below(2) == 0 { wide } else { 2 }, Frozen.of(Value.absent))
  children.insert(rng.below(3), inner)
  members = List.filled_by(children.size, at => Member { name: "f{at}", value: children[at] })
  match rng.below(4) {
    0 => :record("R", members)
    1 => :variant("V", "c", members)
    2 => :list(children)
    else => :present(inner)
  }
}

// The value has very wide records, cases and lists at any depth.
fn start_of_drawn_value(seed: u64) {
  var rng = random.new(seed), value = Frozen.of(Value.primitive("Int", "0"))
  for _ in 0..1 + rng.below(5) { value = Frozen.of(wrapped(value, edit rng)) }

  whole = "{value.value}"
  max_nodes = 1 + rng.below(100)
  is_start = tasks.isolated(limits: limits, () => {
    List.filled(repeats, max_nodes)
      .all(count => { whole.starts_with(value.abridged(count).trim_suffix("...")) })
  }) catch report {
    panic("the value from seed {seed}: {report}")
  }

  check(is_start, "start of the value from seed {seed}")
}

fn start_of_wide_records() {
  count = most_types / 2
  held = record("Wide", List.filled_by(count, at => field("f{at}", :named("Digit"))))
  holders = List.filled_by(count, at => record("H{at}", [field("w", :named("Wide"))]))
  examples = Schema.new([primitive("Digit", values(10), "0"), held] + holders).examples()
  check(examples["H0"].value.abridged(4) == `H0 { w: Wide { f0: 0, f1: 0, f2: ...`, "start of H0")

  abridged = tasks.isolated(limits: tasks.Limits { cpu: :total(5s) }, () => {
    examples.count((_, example) => example.value.abridged(100).ends_with(": ..."))
  })

  check(abridged == count + 1, "starts of wide records")
}

fn main() {
  for seed in u64(0)..30 { start_of_drawn_value(seed) }
  start_of_wide_records()
}
