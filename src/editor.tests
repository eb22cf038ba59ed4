import ./samples { notation_of, sample_essay }

fn editor_at(notation: Str, cursor: Size) -> Editor {
  var editor = Editor(sample_essay(notation))
  editor.move_to(cursor, selects: false)
  editor
}

fn Editor.notation(self) -> Text { notation_of(@paper.body) }

fn Editor.type_text(edit self, text: Str) {
  for c in text.chars { @type_char(c) }
}

fn Editor.citation(self, source: Size, pages: Str) -> Citation {
  Citation { source: @paper.listed_sources()[source], pages }
}

test "a note is written at its point, and the essay carries on after it" {
  var editor = editor_at("AB", 1)
  editor.add_note()
  editor.type_text("See ")
  editor.cite(editor.citation(1, "7"))
  editor.insert_text(",\r\ntoo")
  expect editor.add_note() fails :note_in_note
  editor.close_note()
  editor.type_text("!\n")
  expect editor.notation() == "A[See <b7>, too]!\nB"
}

test "a note that's added to a selection goes after it" {
  var editor = editor_at("AB", 0)
  editor.move(:right, selects: true)
  editor.cite(editor.citation(0, "1"))
  expect editor.notation() == "A[<a1>]B"
}

test "the note that opens is the one touching the cursor, or else the paragraph's next or last" {
  notation = "A[x][y]BC[z]D\nE"
  expect [0, 1, 2, 3, 4, 5, 7].map(at => editor_at(notation, at).current_marker() else -1)
    == [1, 1, 1, 2, 5, 5, 5]
  var editor = editor_at(notation, 8)
  expect editor.open_note() fails :no_note_here
}

test "the student can go from note to note" {
  var editor = editor_at("[x]\nA[y]", 0)
  editor.open_note()
  for is_backward in [true, false, false, true] {
    editor.open_neighbor(is_backward)
    editor.type_text("!")
  }

  expect editor.notation() == "[x!!]\nA[y!!]"
}

test "erasing a marker erases its note, and erasing in a note stays inside it" {
  var editor = editor_at("A[x]B[y]", 2)
  editor.erase(:left)
  editor.open_note()
  for _ in 0..3 { editor.erase(:left) }
  expect editor.notation() == "AB[]"
}

test "a citation can be replaced, from the essay or from its note" {
  var editor = editor_at("A[See <b1>.]\nB[None]", 0)
  expect editor.select_citation() == editor.citation(1, "1")
  editor.cite(editor.citation(1, "2"))
  editor.open_neighbor(is_backward: false)
  expect editor.select_citation() fails :no_citation_here
  expect editor.notation() == "A[See <b2>.]\nB[None]"
}

test "typing is undone a word at a time, in the essay and in a note" {
  var editor = editor_at("", 0), seen = List<Text>()
  editor.type_text("One two")
  editor.add_note()
  editor.type_text("So what")
  for _ in 0..5 {
    editor.undo()
    seen.push(editor.notation())
  }

  expect seen == ["One two[So]", "One two[]", "One two", "One", ""]
  expect editor.undo() fails :nothing_to_undo
}
