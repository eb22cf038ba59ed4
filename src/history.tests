import ./samples { notation_of, sample_essay }

fn caret(at: Size) -> Place { :in_essay(Selection.at(at)) }

fn replacing(from: Size, to: Size, text: Str) -> Step {
  splice = Splice { range: Range { from, to }, cells: prose.from_text(text) }
  Step { splice, before: caret(to), after: caret(from + text.char_count()) }
}

test "undo brings back a deleted note, and redo deletes it again" {
  var body = sample_essay("A[note]B").body, history = History.new()
  history.apply(replacing(1, 2, ""), edit body, extends_last: false)
  expect history.undo(edit body) == caret(2) and notation_of(body) == "A[note]B"
  expect history.undo(edit body) is none
  expect history.redo(edit body) == caret(1) and notation_of(body) == "AB"
  expect history.redo(edit body) is none
}

test "edits are undone together only if one carries on from the other" {
  var body = sample_essay("..").body, history = History.new()
  for step in [replacing(0, 0, "a"), replacing(1, 1, "b"), replacing(4, 4, "c")] {
    history.apply(step, edit body, extends_last: true)
  }

  expect history.undo(edit body) == caret(4) and notation_of(body) == "ab.."
  expect history.undo(edit body) == caret(0) and notation_of(body) == ".."
}

test "a new edit drops what could have been redone" {
  var body = sample_essay("").body, history = History.new()
  history.apply(replacing(0, 0, "a"), edit body, extends_last: false)
  _ = history.undo(edit body)
  history.apply(replacing(0, 0, "b"), edit body, extends_last: false)
  expect history.redo(edit body) is none and notation_of(body) == "b"
}

test "any edits can all be undone and redone" (edits: List<(u8, u8, Text, Bool)>) {
  original = sample_essay("A[x]B").body
  var body = copy original, history = History.new()
  for (a, b, text, extends_last) in edits {
    range = Selection { anchor: Int(a) % (body.size + 1), head: Int(b) % (body.size + 1) }.range()
    history.apply(replacing(range.from, range.to, text), edit body, extends_last)
  }

  edited = copy body
  while history.undo(edit body) is not none {}
  expect body == original
  while history.redo(edit body) is not none {}
  expect body == edited
}
