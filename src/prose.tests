// Each * stands for something embedded.
fn cells(text: Str) -> List<Cell<Int>> {
  from_text<Int>(text).map(cell => if char_of(cell) == '*' { Cell<Int>.embedded(0) } else { cell })
}

test "pasted text keeps its paragraphs and loses its control characters" {
  expect clean("a\r\nb\rc\td\x1b[2J\u{9b}é") == "a\nb\nc d[2Jé"
  expect clean_line("a\r\nb") == "a b"
}

test "cleaning twice changes nothing" (text: Text) { expect clean(clean(text)) == clean(text) }

test "a paragraph runs from one line break to the next" {
  text = cells("ab\n\nc*d")
  expect paragraph_at(text, each(0, 1, 2)) == Range { from: 0, to: 2 }
  expect paragraph_at(text, 3) == Range { from: 3, to: 3 }
  expect paragraph_at(text, 7) == Range { from: 4, to: 7 }
}

test "blank lines aren't paragraphs, but a lone marker is" {
  expect paragraphs(cells("a\n \n\n*\n")) == [Range { from: 0, to: 1 }, Range { from: 5, to: 6 }]
}

test "the cursor steps over a whole grapheme, a marker or a line break" {
  text = cells("e\u{301}*\n🇫🇷")
  expect [0, 2, 3, 4, 6].map(at => step_right(text, at)) == [2, 3, 4, 6, 6]
  expect [6, 4, 3, 2, 0].map(at => step_left(text, at)) == [4, 3, 2, 0, 0]
}

test "a marker is part of the word that it follows" {
  text = cells("one two.* three")
  expect word_right(text, 3) == 9 and word_left(text, 10) == 4
  expect word_count(text) == 3 and word_count(cells("* *")) == 0
}
