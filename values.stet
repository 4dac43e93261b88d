// Values of the user's types, and how they print.

part of inhabit

// Each case is one node. The first Text in a case is the name of the value's type.
//
// Children are Frozen so that values can share them. A value with more nodes than memory could hold
// is then still small, as long as it's made of few different parts.
pub type Value =
  | primitive(Text, Text)  // The second Text is the value, as the user spells it.
  | record(Text, List<Member>)
  | variant(Text, Text, List<Member>)  // The second Text is the name of the case.
  | absent
  | present(Frozen<Value>)
  | list(List<Frozen<Value>>)

// The value of one field.
pub data Member { name: Text, value: Frozen<Value> }

Value is Shown {
  fn text(self) -> Text { @abridged(Int.max_value()) }
}

// What's left to print. A stack of these stands in for recursion, since a value can be as deep as
// its schema is long. All of a node's remaining children are one piece, so those that are never
// printed cost nothing.
type Piece = punctuation(Str) | node(read Value) | members([Member]) | items([Frozen<Value>])

// Prints the first `max_nodes` nodes, as in `Pair { left: 0, right: [] }`, and ends with "..." if
// there are more.
pub fn Value.abridged(self, max_nodes: Int) -> Text {
  var text = "", printed = 0
  var pending: List<Piece> = [:node(self)]
  while pending.pop() is some(piece) {
    value = open_piece(piece, edit text, edit pending) else continue
    if printed >= max_nodes { return text + "..." }
    printed += 1
    print_node(value, edit text, edit pending)
  }

  text
}

// Prints a piece up to its first node, which it returns, and stacks what comes after that node.
fn open_piece(take piece: Piece, edit text: Text, edit pending: List<Piece>) -> read Value? {
  match piece {
    :punctuation(mark) => {
      text.add(mark)
      none
    }
    :node(value) => value
    :members(members) => {
      member = try members.first()
      text.add("{member.name}: ")
      if members.size > 1 {
        pending.push(:members(members[1..]))
        pending.push(:punctuation(", "))
      }

      member.value.value
    }
    :items(items) => {
      item = try items.first()
      if items.size > 1 {
        pending.push(:items(items[1..]))
        pending.push(:punctuation(", "))
      }

      item.value
    }
  }
}

// Prints how a node begins, and stacks the rest of it, last piece first.
fn print_node(value: Value, edit text: Text, edit pending: List<Piece>) {
  from value

  match value {
    :primitive(_, literal) => text.add(literal)
    :record(name, members) => {
      text.add(name)
      if members.is_empty() { text.add(" \{}") }
      stack_members(members, edit pending)
    }
    :variant(name, case, members) => {
      text.add("{name}.{case}")
      stack_members(members, edit pending)
    }
    :absent => text.add("none")
    :present(inner) => {
      text.add("some(")
      pending.push(:punctuation(")"))
      pending.push(:node(inner.value))
    }
    :list(items) => {
      text.add("[")
      pending.push(:punctuation("]"))
      pending.push(:items(items))
    }
  }
}

fn stack_members(members: [Member], edit pending: List<Piece>) {
  from members

  if members.is_empty() { return }
  pending.push(:punctuation(" }"))
  pending.push(:members(members))
  pending.push(:punctuation(" \{ "))
}
