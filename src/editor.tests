import ./file_format
import ./samples { notation_of, sample_essay }

fn editor_at(notation: Str, cursor: Size) -> Editor {
  var editor = Editor(sample_essay(notation))
  editor.move_to(cursor, selects: false)
  editor
}

fn Editor.notation(self) -> Text { notation_of(@paper.body) }

fn Editor.type_text(edit self, text: Str) {
  for c in text.chars { @type_char(c) }
}

fn Editor.citation(self, source: Size, pages: Str) -> Citation {
  Citation { source: @paper.listed_sources()[source], pages }
}

test "a note is written at its point, and the essay carries on after it" {
  var editor = editor_at("AB", 1)
  editor.add_note()
  editor.type_text("See ")
  editor.cite(editor.citation(1, "7"))
  editor.insert_text(",\r\ntoo")
  expect editor.add_note() fails :note_in_note
  editor.close_note()
  editor.type_text("!\n")
  expect editor.notation() == "A[See <b7>, too]!\nB"
}

test "a note that's added to a selection goes after it" {
  var editor = editor_at("AB", 0)
  editor.move(:right, selects: true)
  editor.cite(editor.citation(0, "1"))
  expect editor.notation() == "A[<a1>]B"
}

test "the note that opens is the one touching the cursor, or else the paragraph's next or last" {
  notation = "A[x][y]BC[z]D\nE"
  expect [0, 1, 2, 3, 4, 5, 7].map(at => editor_at(notation, at).current_marker() else -1)
    == [1, 1, 1, 2, 5, 5, 5]
  var editor = editor_at(notation, 8)
  expect editor.open_note() fails :no_note_here
}

test "the student can go from note to note" {
  var editor = editor_at("[x]\nA[y]", 0)
  editor.open_note()
  for is_backward in [true, false, false, true] {
    editor.open_neighbor(is_backward)
    editor.type_text("!")
  }

  expect editor.notation() == "[x!!]\nA[y!!]"
}

test "erasing a marker erases its note, and erasing in a note stays inside it" {
  var editor = editor_at("A[x]B[y]", 2)
  editor.erase(:left)
  editor.open_note()
  for _ in 0..3 { editor.erase(:left) }
  expect editor.notation() == "AB[]"
}

test "a citation can be replaced, from the essay or from its note" {
  var editor = editor_at("A[See <b1>.]\nB[None]", 0)
  expect editor.select_citation() == editor.citation(1, "1")
  editor.cite(editor.citation(1, "2"))
  editor.open_neighbor(is_backward: false)
  expect editor.select_citation() fails :no_citation_here
  expect editor.notation() == "A[See <b2>.]\nB[None]"
}

test "typing is undone a word at a time, in the essay and in a note" {
  var editor = editor_at("", 0), seen = List<Text>()
  editor.type_text("One two")
  editor.add_note()
  editor.type_text("So what")
  for _ in 0..5 {
    editor.undo()
    seen.push(editor.notation())
  }

  expect seen == ["One two[So]", "One two[]", "One two", "One", ""]
  expect editor.undo() fails :nothing_to_undo
}

test "a marker that's cut and pasted carries its note" {
  var editor = editor_at("A[See <a1>.]B[y]C", each(1, 2))
  editor.cut()
  expect editor.notation() == "AB[y]C"
  editor.move(:end, selects: false)
  editor.paste()
  expect editor.notation() == "AB[y]C[See <a1>.]"
}

test "a note that's pasted brings back a source that was removed meanwhile" {
  var editor = editor_at("A[<b1>]", 2)
  removed = editor.citation(1, "").source
  editor.cut()
  editor.remove_source(removed)
  expect not editor.paper.listed_sources().has(removed)
  editor.paste()
  expect editor.paper.listed_sources().has(removed)
  expect file_format.decode(file_format.encode(editor.paper)) == sample_essay("A[<b1>]")
}

test "a copied note is a note of its own" {
  var editor = editor_at("A[x]", 0)
  editor.select_all()
  editor.copy_selection()
  editor.move(:right, selects: false)
  editor.paste()
  editor.open_note()
  editor.type_text("!")
  expect editor.notation() == "A[x]A[x!]"
}

test "a citation can be cut from one note and pasted in another, but not in the essay" {
  var editor = editor_at("[<a1>][See ]", 0)
  editor.open_note()
  editor.cut()
  editor.open_neighbor(is_backward: false)
  editor.paste()
  editor.close_note()
  expect editor.paste() fails :citation_in_essay
  expect editor.notation() == "[][See <a1>]"
}

test "words can be pasted in a note, but a marker can't" {
  var editor = editor_at("A\nB[x]", 0)
  editor.move_to(3, selects: true)
  editor.copy_selection()
  editor.open_note()
  editor.paste()
  editor.close_note()
  editor.copy_selection()
  editor.open_note()
  expect editor.paste() fails :note_in_note
  expect editor.notation() == "A\nB[xA B]"
}

test "with nothing to cut or paste, nothing changes" {
  var editor = editor_at("AB", 1)
  expect editor.cut() fails :nothing_selected
  expect editor.paste() fails :nothing_to_paste
  expect editor.notation() == "AB"
}

test "a paragraph that's cut is pasted as a paragraph" {
  var editor = editor_at("A\n\nBB\nC[z]", 7)
  editor.cut_paragraph()
  editor.move_to(2, selects: false)
  editor.cut_paragraph()
  expect editor.notation() == "A\nBB"
  editor.paste()
  editor.move(:right, selects: false)
  editor.paste()
  expect editor.notation() == "A\nC[z]\nBB\nC[z]"
}

test "a paragraph moves past its neighbors with its notes and the cursor" {
  var editor = editor_at("A[x]a\n\nB[y]\nC", 2)
  expect editor.move_paragraph(is_up: true) fails :already_first
  editor.move_paragraph(is_up: false)
  expect editor.notation() == "B[y]\n\nA[x]a\nC"
  editor.move_paragraph(is_up: false)
  expect editor.move_paragraph(is_up: false) fails :already_last
  editor.move_paragraph(is_up: true)
  editor.type_text("|")
  expect editor.notation() == "B[y]\n\nA[x]|a\nC"
}

fn editor_selecting(notation: Str, anchor: Size, head: Size) -> Editor {
  var editor = editor_at(notation, anchor)
  editor.move_to(head, selects: true)
  editor
}

test "only paragraphs with selected text or markers change style, to the one after the first's" {
  (anchor, head) = each((1, 7), (7, 1))
  var editor = editor_selecting("# A\n> B\n\n[x]\nC", anchor, head)
  expect editor.change_style() == :heading and editor.notation() == "# A\n## B\n\n## [x]\nC"
  expect editor.change_style() == :title and editor.notation() == "# A\n# B\n\n# [x]\nC"
  editor.undo()
  expect editor.notation() == "# A\n## B\n\n## [x]\nC" and editor.notes_removed == 0
}

test "a selection of line breaks has no style to change" {
  var editor = editor_selecting("A\n\nB", 1, 3)
  expect editor.change_style() fails :no_text_selected
  expect editor.undo() fails :nothing_to_undo
}

test "a paragraph takes its style along, and the blank lines that it passes keep theirs" {
  var editor = editor_at("# A\n> \nB", 0)
  editor.move_paragraph(is_up: false)
  expect editor.notation() == "B\n> \n# A"
  editor.cut_paragraph()
  expect editor.notation() == "B\n> "
  editor.paste()
  expect editor.notation() == "B\n# A\n> "
}

test "cutting the only paragraph leaves an ordinary one" {
  var editor = editor_at("# A", 0)
  editor.cut_paragraph()
  expect editor.notation() == ""
  editor.paste()
  expect editor.notation() == "# A\n"
}

test "any selection that's pasted over itself changes nothing" {
  notation = "# AB\n> \nC[x]\n## "
  var editor = editor_selecting(notation, each(0..=7), each(0..=7))
  if editor.selection().range().is_empty() { return }
  editor.copy_selection()
  editor.paste()
  expect editor.notation() == notation
}

test "italics go with text from the essay to a note, and back" {
  var editor = editor_selecting("A_B_\n> _C_[x]", 0, 4)
  editor.cut()
  editor.open_note()
  editor.paste()
  expect editor.notation() == "> [xA_B_ _C_]"
  editor.select_all()
  editor.cut()
  editor.close_note()
  editor.paste()
  expect editor.notation() == "> []xA_B_ _C_"
}

test "markers and line breaks don't stop a selection from being all italic" {
  var editor = editor_selecting("_A_[x]\n_B_", 0, 4)
  editor.switch_italics()
  expect editor.notation() == "A[x]\nB" and editor.notes_removed == 0

  editor = editor_selecting("A[x]\nB", 1, 3)
  expect editor.switch_italics() fails :no_text_selected
  expect editor.undo() fails :nothing_to_undo
}
