import ./keyboard {
  alt_backspace, alt_down, backspace, ctrl, ctrl_delete, ctrl_end, ctrl_home, ctrl_left, ctrl_right,
  delete, down, end, escape, f1, home, key_of, left, page_down, page_up, pasted, right, shift_end,
  shift_left, shift_up, up,
}
import ./student { Student }

test "a note is typed in the lower pane, and an earlier one renumbers it" {
  var student = Student("")
  student.press("Bread rose.{ctrl('n')}In 1795.\r Riots!")
  screen = student.press("{home}{right}{ctrl('n')}First\t")
  expect screen.contains("B[1]read rose.[2] Riots!") and screen.contains("3 words · 2 notes")
  expect screen.contains("1. First") and screen.contains("2. In 1795.")
}

test "citations change form as a paragraph moves" {
  var student = Student("One[<c1>]\nTwo[<c2>]\nThree[<b3>]")
  expect student.press("").contains("2. Ibid., 2.")

  var screen = student.press(each(alt_down + "", ctrl('d')))
  expect screen.contains("1. E. H. Carr, What Is History? (1961), 2.")
    and screen.contains("2. Ibid., 1.")

  screen = student.press(alt_down)
  expect screen.contains("One[3]") and screen.contains("3. Carr, What Is History?, 1.")
}

test "a marker that's cut and pasted takes its note, and Ctrl-C and Ctrl-Z don't stop the program" {
  var student = Student("One[first]\nTwo[second]")
  expect student.press(end + ctrl('x')).contains("Cut, with 1 note.")
  screen = student.press("{down}{end}{ctrl('v')}")
  expect screen.contains("Two[1][2]") and screen.contains("2. first")

  student.press("{home}{shift_end}{ctrl('c')}{ctrl('z')}{ctrl('z')}")
  expect student.notation() == "One[first]\nTwo[second]" and not student.session.has_quit()
}

test "the student is told when a note is deleted, or a key is refused" {
  var student = Student("One[first]")
  expect student.press("{end}{backspace}").contains("Deleted 1 note.")
  expect student.press("\t").contains("This paragraph has no notes.")
  expect not student.press("x").contains("This paragraph")
}

test "the student is told of each note that a paste replaces, even if it brings others" {
  var student = Student("A[x]\nB[y]\nC[z][w]")
  student.press("{end}{ctrl('c')}")
  expect student.press("{down}{home}{shift_end}{ctrl('v')}").contains("Deleted 1 note.")
  expect student.press("{down}{home}{shift_end}{ctrl('v')}").contains("Deleted 2 notes.")
  expect student.notation() == "A[x]\n[x]\n[x]"
}

test "a note that's moved, edited or undone isn't called deleted" {
  var student = Student("A[x]\nB")
  for keys in [ctrl('d'), "\t{backspace}", "\r{ctrl('n')}", ctrl('z')] {
    expect not student.press(keys).contains("Deleted")
  }

  expect student.notation() == "B\nA[]"
  expect student.press(ctrl('k')).contains("Cut, with 1 note.")
}

test "a long message is shown whole, since it may end in the name of a kept file" {
  var student = Student("")
  message = "Kept the old file as {"history/".repeat(15)}draft.kept/1-draft.txt"
  student.app.message = :text(message)
  screen = student.press("").words().list().join("")
  expect screen.contains(message.replace(" ", ""))
}

test "Up and Down keep to a column, past a short line" {
  var student = Student("abcdef\nab\nabcdef")
  student.press("{right.repeat(4)}{down}{down}|{up}{up}^{up}<{page_down}{page_down}>")
  expect student.notation() == "<abcde^f\nab\nabcd|ef>"
}

test "the keys that go by words take a marker with its word" {
  var student = Student("one two[x] three four five")
  expect student.press("{ctrl_right}{ctrl_delete}").contains("Deleted 1 note.")
  student.press("{ctrl_end}{alt_backspace}{ctrl('w')}")
  expect student.notation() == "one three "
}

test "Down goes through a citation that wraps, and on to the next note" {
  var student = Student("A[<a1>]B[x]", (30, 24))
  student.press("\t{ctrl_home}{down}{down}!")
  expect student.notation() == "A[<a1>]B[x!]"
}

test "a terminal's paste is one edit" {
  var student = Student("")
  student.press(pasted("One\rTwo\tthree"))
  expect student.notation() == "One\nTwo three"
  student.press(ctrl('z'))
  expect student.notation() == ""
}

test "the help fits a standard terminal, and typing doesn't get past it" {
  var student = Student("")
  screen = student.press(each(ctrl('g'), f1 + "") + "x")
  expect Shortcut.all.all(shortcut => screen.contains(shortcut.help))
  expect Shortcut.all.all(shortcut => screen.contains("Ctrl-{"{shortcut.letter}".upper_ascii()}"))
  expect not student.press(escape).contains("Keys") and student.notation() == ""
}

test "Ctrl-H is Backspace and Ctrl-J is Enter, as some terminals send them" {
  var student = Student("")
  student.press("ab{ctrl('h')}{ctrl('j')}c")
  expect student.notation() == "a\nc"
}

const some_keys: List<Text> = [
  "a",
  " ",
  ".",
  "\u{301}",
  "歴",
  "\r",
  "\t",
  backspace,
  delete,
  escape,
  up,
  down,
  right,
  left,
  home,
  end,
  shift_end,
  shift_up,
  shift_left,
  ctrl_left,
  page_down,
  page_up,
  "{ctrl('r')}\r\r",
]

test "after any keys the screen can be drawn, and undo brings the essay back" (
  choices: List<u8>,
  columns: u8,
  rows: u8,
) {
  notation = "One[<a1>. So] two.[<a2>]\n\nThree[<b><c>]"
  var student = Student(notation, (Int(columns) % 100, Int(rows) % 30))
  all_keys = some_keys + Shortcut.all.map(shortcut => key_of(shortcut))
  for choice in choices.first_items(60) { student.press(all_keys[Int(choice) % all_keys.size]) }

  loop {
    student.app.desk.editor.undo() catch _ { break }
  }

  expect student.notation() == notation
}
