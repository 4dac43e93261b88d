// Draws values with very wide records, cases and lists at any depth, and prints their starts many
// times. The time has to depend on what's printed, and not on what's left out.

import inhabit { Member, Value }
import random
import tasks

const wide = 100_000
const repeats = 5_000

// The printing takes about a hundredth of this.
const limits = tasks.Limits { cpu: :total(1s) }

// Puts a value near the start of a new one, which has few other children or very many.
fn wrapped(inner: Frozen<Value>, edit rng: random.Rng) -> Value {
  var children = List.filled(if rng.below(2) == 0 { wide } else { 2 }, Frozen.of(Value.absent))
  children.insert(rng.below(3), inner)
  members = List.filled_by(children.size, at => Member { name: "f{at}", value: children[at] })
  match rng.below(4) {
    0 => :record("R", members)
    1 => :variant("V", "c", members)
    2 => :list(children)
    else => :present(inner)
  }
}

fn main() {
  for seed in u64(0)..30 {
    var rng = random.new(seed), value = Frozen.of(Value.primitive("Int", "0"))
    for _ in 0..1 + rng.below(5) { value = Frozen.of(wrapped(value, edit rng)) }

    whole = "{value.value}"
    max_nodes = 1 + rng.below(100)
    is_start = tasks.isolated(limits: limits, () => {
      List.filled(repeats, max_nodes)
        .all(count => { whole.starts_with(value.abridged(count).trim_suffix("...")) })
    }) catch report {
      panic("the value from seed {seed}: {report}")
    }

    if not is_start { panic("wrong start of the value from seed {seed}") }
  }
}
