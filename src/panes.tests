import extra/term_ui as ui
import ./samples { sample_essay }

fn drawn(editor: Editor, edit top: Size, size: (Int, Int) = (32, 9)) -> Frame {
  var frame = Frame.new(size)
  draw(edit frame, editor, edit top)
  frame
}

fn lines(frame: Frame) -> List<Text> { frame.text().lines().map(line => line.trim()) }

test "the notes are listed below the essay, and the cursor is in the pane that's being edited" {
  var editor = Editor(sample_essay("One.[<c1>]\nTwo.[<c2>]")), top: Size = 0
  expect lines(drawn(editor, edit top)) == [
    "One.[1]",
    "Two.[2]",
    "",
    "",
    "",
    "── Notes ───────────────────────",
    "1. E. H. Carr, What Is",
    "History? (1961), 1.",
    "2. Ibid., 2.",
  ]
  expect drawn(editor, edit top).cursor == (5, 0)

  editor.move(:end, selects: false)
  editor.open_note()
  editor.move(:left, selects: true)
  frame = drawn(editor, edit top)
  expect frame.text().contains("Note 2 of 2") and frame.cursor == (7, 8)
  expect ui.highlighted_text(frame).trim() == "Ibid., 2"
}

fn text_where(frame: Frame, is_wanted: fn(Style) -> Bool) -> Text {
  wanted = frame.runs().flat_map(runs => runs.filter(run => is_wanted(run.style)))
  wanted.map(run => run.text).join("").trim()
}

test "a title and a heading are bold, and only a title is underlined, but not their notes" {
  var top: Size = 0
  frame = drawn(Editor(sample_essay("So\n# Bread[x]\n## Crowds[y]\n> Riots")), edit top)
  expect text_where(frame, style => style.bold) == "Bread[1] Crowds[2]"
  expect text_where(frame, style => style.underline) == "Bread[1]"
}

test "the essay scrolls only as far as it must, and the notes follow it" {
  var editor = Editor(sample_essay(List.filled_by(9, n => "p{n}[n{n}]").join("\n"))), top: Size = 0
  editor.move(:end, selects: false)
  expect lines(drawn(editor, edit top))[0] == "p4[5]"
  expect lines(drawn(editor, edit top))[6..] == ["7. n6", "8. n7", "9. n8"]

  editor.move_to(top + 4, selects: false)
  expect lines(drawn(editor, edit top))[0] == "p4[5]"
  expect lines(drawn(editor, edit top))[6..] == ["5. n4", "6. n5", "7. n6"]
}

type NoteCount = Int where 0 <= it <= 3

test "wherever the essay is scrolled, the lower pane lists the notes whose markers are in sight" (
  note_counts: List<NoteCount>,
  cursors: List<u8>,
) {
  // Each paragraph and each note takes one row, and a note has its number in its words.
  var paragraphs = List<Text>(), total = 0
  for count in [NoteCount(1), 0, 3, 2, 0, 0, 1][..] + note_counts {
    paragraphs.push("p" + List.filled_by(count, n => "[n{total + n + 1}]").join(""))
    total += count
  }

  var editor = Editor(sample_essay(paragraphs.join("\n"))), top: Size = 0
  for cursor in cursors.first_items(20) {
    editor.move_to(Int(cursor) % (editor.paper.reachable().size + 1), selects: false)
    is_open = cursor > 127 and editor.current_marker() is not none
    if is_open { editor.open_note() }
    screen = lines(drawn(editor, edit top))
    markers = screen[..5].join("").split_in(ascii_set("p[]")).filter(number => number != "")
    in_sight = markers.map(number => "{number}. n{number}")
    listed = screen[6..].filter(line => line != "")

    // If there are too many for the pane, it has a run of them that includes the current one.
    expect listed.size == min(in_sight.size, 3)
    expect in_sight.join("|").contains(listed.join("|"))
    if editor.current_marker() is some(marker) {
      number = editor.paper.body[..=marker].count(essay.is_marker)
      expect listed.has("{number}. n{number}")
      expect screen[5].contains(if is_open { " Note {number} of {total} " } else { " Notes " })
    }

    editor.close_note()
  }
}

test "a note that's taller than its pane scrolls to the cursor" {
  var editor = Editor(sample_essay("A[First {"word ".repeat(40)}last]")), top: Size = 0
  expect lines(drawn(editor, edit top))[6].starts_with("1. First")
  editor.open_note()
  expect lines(drawn(editor, edit top))[8].ends_with("last")
}

test "any size of screen can be drawn" {
  var editor = Editor(sample_essay("{each("", "# ", "> ")}One 歴史.[<a1>]\nTwo.[]")), top: Size = 0
  if each(false, true) { editor.open_note() }
  size = (each(0, 1, 9, 300), each(0, 1, 2, 3, 100))
  expect drawn(editor, edit top, size).cursor is not none
}
