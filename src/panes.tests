import extra/term_ui as ui
import ./samples { sample_essay }

fn drawn(editor: Editor, edit top: Size, size: (Int, Int) = (32, 9)) -> Frame {
  var frame = Frame.new(size)
  draw(edit frame, editor, edit top)
  frame
}

fn lines(frame: Frame) -> List<Text> { frame.text().lines().map(line => line.trim()) }

test "the notes are listed below the essay, and the cursor is in the pane that's being edited" {
  var editor = Editor(sample_essay("One.[<c1>]\nTwo.[<c2>]")), top: Size = 0
  expect lines(drawn(editor, edit top)) == [
    "One.[1]",
    "Two.[2]",
    "",
    "",
    "",
    "── Notes ───────────────────────",
    "1. E. H. Carr, What Is",
    "History? (1961), 1.",
    "2. Ibid., 2.",
  ]
  expect drawn(editor, edit top).cursor == (5, 0)

  editor.move(:end, selects: false)
  editor.open_note()
  editor.move(:left, selects: true)
  frame = drawn(editor, edit top)
  expect frame.text().contains("Note 2 of 2") and frame.cursor == (7, 8)
  expect ui.highlighted_text(frame).trim() == "Ibid., 2"
}

test "the essay scrolls only as far as it must, and the notes follow it" {
  var editor = Editor(sample_essay(List.filled_by(9, n => "p{n}[n{n}]").join("\n"))), top: Size = 0
  editor.move(:end, selects: false)
  expect lines(drawn(editor, edit top))[0] == "p4[5]"
  expect lines(drawn(editor, edit top))[6..] == ["7. n6", "8. n7", "9. n8"]

  editor.move_to(top + 4, selects: false)
  expect lines(drawn(editor, edit top))[0] == "p4[5]"
  expect lines(drawn(editor, edit top))[6..] == ["5. n4", "6. n5", "7. n6"]
}

test "a note that's taller than its pane scrolls to the cursor" {
  var editor = Editor(sample_essay("A[First {"word ".repeat(40)}last]")), top: Size = 0
  expect lines(drawn(editor, edit top))[6].starts_with("1. First")
  editor.open_note()
  expect lines(drawn(editor, edit top))[8].ends_with("last")
}

test "any size of screen can be drawn" {
  var editor = Editor(sample_essay("One 歴史.[<a1>]\nTwo.[]")), top: Size = 0
  if each(false, true) { editor.open_note() }
  size = (each(0, 1, 9, 300), each(0, 1, 2, 3, 100))
  expect drawn(editor, edit top, size).cursor is not none
}
