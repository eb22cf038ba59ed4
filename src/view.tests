import ./keyboard {
  alt_backspace, alt_down, backspace, ctrl, ctrl_delete, ctrl_end, ctrl_home, ctrl_left, ctrl_right,
  delete, down, end, escape, f1, home, key_of, left, page_down, page_up, pasted, right, shift_end,
  shift_left, shift_up, up,
}
import ./samples { bread, bread_sources, sample_essay }
import ./student { Student }

test "a note is typed in the lower pane, and an earlier one renumbers it" {
  var student = Student("")
  student.press("Bread rose.{ctrl('n')}In 1795.\r Riots!")
  screen = student.press("{home}{right}{ctrl('n')}First\t")
  expect screen.contains("B[1]read rose.[2] Riots!") and screen.contains("3 words · 2 notes")
  expect screen.contains("1. First") and screen.contains("2. In 1795.")
}

test "citations change form as a paragraph moves" {
  var student = Student("One[<c1>]\nTwo[<c2>]\nThree[<b3>]")
  expect student.press("").contains("2. Ibid., 2.")

  var screen = student.press(each(alt_down + "", ctrl('d')))
  expect screen.contains("1. E. H. Carr, What Is History? (1961), 2.")
    and screen.contains("2. Ibid., 1.")

  screen = student.press(alt_down)
  expect screen.contains("One[3]") and screen.contains("3. Carr, What Is History?, 1.")
}

test "a marker that's cut and pasted takes its note, and Ctrl-C and Ctrl-Z don't stop the program" {
  var student = Student("One[first]\nTwo[second]")
  expect student.press(end + ctrl('x')).contains("Cut, with 1 note.")
  screen = student.press("{down}{end}{ctrl('v')}")
  expect screen.contains("Two[1][2]") and screen.contains("2. first")

  student.press("{home}{shift_end}{ctrl('c')}{ctrl('z')}{ctrl('z')}")
  expect student.notation() == "One[first]\nTwo[second]" and not student.session.has_quit()
}

test "the student is told when a note is deleted, or a key is refused" {
  var student = Student("One[first]")
  expect student.press("{end}{backspace}").contains("Deleted 1 note.")
  expect student.press("\t").contains("This paragraph has no notes.")
  expect not student.press("x").contains("This paragraph")
}

test "the student is told of each note that a paste replaces, even if it brings others" {
  var student = Student("A[x]\nB[y]\nC[z][w]")
  student.press("{end}{ctrl('c')}")
  expect student.press("{down}{home}{shift_end}{ctrl('v')}").contains("Deleted 1 note.")
  expect student.press("{down}{home}{shift_end}{ctrl('v')}").contains("Deleted 2 notes.")
  expect student.notation() == "A[x]\n[x]\n[x]"
}

test "a note that's moved, edited or undone isn't called deleted" {
  var student = Student("A[x]\nB")
  for keys in [ctrl('d'), "\t{backspace}", "\r{ctrl('n')}", ctrl('z')] {
    expect not student.press(keys).contains("Deleted")
  }

  expect student.notation() == "B\nA[]"
  expect student.press(ctrl('k')).contains("Cut, with 1 note.")
}

test "Up and Down keep to a column, past a short line" {
  var student = Student("abcdef\nab\nabcdef")
  student.press("{right.repeat(4)}{down}{down}|{up}{up}^{up}<{page_down}{page_down}>")
  expect student.notation() == "<abcde^f\nab\nabcd|ef>"
}

test "the keys that go by words take a marker with its word" {
  var student = Student("one two[x] three four five")
  expect student.press("{ctrl_right}{ctrl_delete}").contains("Deleted 1 note.")
  student.press("{ctrl_end}{alt_backspace}{ctrl('w')}")
  expect student.notation() == "one three "
}

test "Down goes through a citation that wraps, and on to the next note" {
  var student = Student("A[<a1>]B[x]", (30, 24))
  student.press("\t{ctrl_home}{down}{down}!")
  expect student.notation() == "A[<a1>]B[x!]"
}

test "a terminal's paste is one edit" {
  var student = Student("")
  student.press(pasted("One\rTwo\tthree"))
  expect student.notation() == "One\nTwo three"
  student.press(ctrl('z'))
  expect student.notation() == ""
}

test "the help fits a standard terminal, and typing doesn't get past it" {
  var student = Student("")
  screen = student.press(each(ctrl('g'), f1 + "") + "x")
  expect Shortcut.all.all(shortcut => screen.contains(shortcut.help))
  expect Shortcut.all.all(shortcut => screen.contains("Ctrl-{"{shortcut.letter}".upper_ascii()}"))
  expect not student.press(escape).contains("Keys") and student.notation() == ""
}

test "Ctrl-H is Backspace and Ctrl-J is Enter, as some terminals send them" {
  var student = Student("")
  student.press("ab{ctrl('h')}{ctrl('j')}c")
  expect student.notation() == "a\nc"
}

const some_keys: List<Text> = [
  "a",
  " ",
  ".",
  "\u{301}",
  "歴",
  "\r",
  "\t",
  backspace,
  delete,
  escape,
  up,
  down,
  right,
  left,
  home,
  end,
  shift_end,
  shift_up,
  shift_left,
  ctrl_left,
  page_down,
  page_up,
  "{ctrl('r')}\r\r",
]

test "after any keys the screen can be drawn, and undo brings the essay back" (
  choices: List<u8>,
  columns: u8,
  rows: u8,
) {
  notation = "One[<a1>. So] two.[<a2>]\n\nThree[<b><c>]"
  var student = Student(notation, (Int(columns) % 100, Int(rows) % 30))
  all_keys = some_keys + Shortcut.all.map(shortcut => key_of(shortcut))
  for choice in choices.first_items(60) { student.press(all_keys[Int(choice) % all_keys.size]) }

  loop {
    student.app.desk.editor.undo() catch _ { break }
  }

  expect student.notation() == notation
}

test "a long message is shown whole, since it may end in the name of a kept file" {
  var student = Student("")
  student.app.message = "Kept the old file as {"history/".repeat(15)}draft.kept/1-draft.txt"
  screen = student.press("").words().list().join("")
  expect screen.contains(student.app.message.replace(" ", ""))
}

test "Ctrl-L goes round the styles and says which, but is refused in a note" {
  var student = Student("A[x]")
  for (name, prefix) in [
    ("quotation", "> "),
    ("heading", "## "),
    ("title", "# "),
    ("ordinary", ""),
  ] {
    expect student.press(ctrl('l')).contains("Style: {name}.")
    expect student.notation() == "{prefix}A[x]"
  }

  expect student.press("\t{ctrl('l')}").contains("A note can't have a style.")
  expect student.notation() == "A[x]"
}

// Opens the essay on bread, and selects from just before one text to just before another.
fn selecting(from: Str, to: Str) -> Student {
  paper = sample_essay(bread, bread_sources)
  text = paper.body.map(cell => "{prose.char_of(cell) else '*'}").join("")
  var student = Student.editing(paper)
  student.app.desk.editor.move_to(text.cut_text(from).0.char_count(), selects: false)
  student.app.desk.editor.move_to(text.cut_text(to).0.char_count(), selects: true)
  student
}

fn just_before(text: Str) -> Student { selecting(text, text) }

test "Enter inside a paragraph keeps its style, and at either end adds an ordinary one" {
  expect just_before("had").essay_after("\r") == bread.replace("had", "\n> had")
  expect just_before("\nRudé").essay_after("\rx") == bread.replace("Rudé", "x\nRudé")
  expect just_before("Crowds").essay_after("\r") == bread.replace("## ", "\n## ")
  expect Student("## ").essay_after("\r") == "## \n"
}

test "paragraphs that are joined have the first one's style, if anything of it is left" {
  expect just_before("So they").essay_after(backspace) == bread.replace("\nSo", "So")
  expect just_before("So they").essay_after("{backspace}{ctrl('z')}") == bread
  expect just_before("Crowds").essay_after("\r{backspace}") == bread
}

test "a note isn't called deleted when its paragraph is joined to one of another style" {
  var student = just_before("Riots")
  expect not student.press(backspace).contains("Deleted")
  expect student.notation() == bread.replace("\n> ", "")
}

test "Ctrl-L leaves out the paragraph that a selection only reaches the start of" {
  expect selecting("He wrote", "So they").essay_after(ctrl('l')) == bread.replace("He", "> He")
}

test "a pasted selection brings the styles of the paragraphs that it makes by itself" {
  expect just_before("Bread").essay_after("{ctrl('a')}{ctrl('x')}{ctrl('v')}") == bread

  var student = selecting("wrote:", "they")
  screen = student.press("{ctrl('c')}{page_down}{home}{right.repeat(5)}{ctrl('v')}")
  expect student.notation()
    == bread.replace("agreed", "wrote:\n> Riots had rules.[<a12>]\nSo agreed")
  expect screen.contains("So agreed.[4]") and screen.contains("3. Ibid., 12.")
}

test "a selection with no line break takes the style where it lands, as does a terminal's paste" {
  expect Student("# A\n> ").essay_after("{shift_end}{ctrl('c')}{down}{ctrl('v')}") == "# A\n> A"
  expect Student("> ").essay_after(pasted("One\rTwo\r")) == "> One\n> Two\n> "
}

// Counts the spaces before a text, after the margin.
fn indent_of(screen: Str, text: Str) -> Int? {
  line = try screen.lines().first_where(row => row.trim().starts_with(text))
  line.size - line.trim_start().size - 1
}

test "a quotation keeps its style as it moves, and what followed it is indented again" {
  var student = just_before("had")
  before = student.press("")
  expect indent_of(before, "He wrote:") == 4 and indent_of(before, "Rudé agreed.") == 4
  expect indent_of(before, "So they did.") == 0

  after = student.press(each(ctrl('d').repeat(3), "{ctrl('k')}{ctrl_end}{ctrl('v')}"))
  quotation = "\n> Riots had rules.[<a12>]"
  expect student.notation() == bread.replace(quotation, "") + quotation
  expect indent_of(after, "So they did.") == 4 and after.contains("Crowds[1]")
  expect after.contains("1. E. P. Thompson, The Making")
    and after.contains("3. Thompson, Making, 12.")
}

test "Ctrl-T leaves selected citations, markers and their notes alone" {
  var student = just_before("\nRudé")
  student.press("\t{home}Cf. {ctrl('a')}{ctrl('t')}")
  expect student.notation() == bread.replace("<a13>", "_Cf. _<a13>")
  expect student.press("\r{ctrl('a')}{ctrl('t')}").contains("2. Cf. ibid., 13.")
  expect student.notation() == """
    # _Bread_
    _He wrote:_
    > _Riots had rules._[<a12>]
    _So they did._
    ## _Crowds_[_Cf. _<a13>]
    _Rudé agreed._[<b5>]
    """
}

test "typing is italic after an italic character, but not a marker, a citation or a line break" {
  expect Student("_A_").essay_after("x{end}y\rz") == "x_Ay_\nz"
  expect Student("_A_[_b_<c>]").essay_after("{end}x\ty{home}{right}z") == "_A_[_bz_<c>y]x"
  expect Student("_A_B").essay_after("{right}{shift_end}x") == "_Ax_"
  expect Student("A_B_").essay_after("{right}{shift_end}x") == "Ax"
}

test "Ctrl-T switches what's typed next, unless the cursor moves first" {
  for still in ["", ctrl('s'), ctrl('l').repeat(4), delete, ctrl('t').repeat(2)] {
    expect Student("A").essay_after("{end}{ctrl('t')}{still}xy") == "A_xy_"
  }

  expect Student("A").essay_after("{end}{ctrl('t')}{home}{end}x") == "Ax"
  expect Student("_A_").essay_after("{end}{ctrl('t')}{home}{end}x") == "_Ax_"
  expect Student("").essay_after("{ctrl('t')}{ctrl('n')}x{ctrl('t')}y\rz") == "[x_y_]z"
}

test "the screen says when typing would be italic" {
  var student = Student("")
  for (keys, is_italic) in [
    ("a", false),
    (ctrl('t'), true),
    ("b", true),
    (home, false),
    (end, true),
    (ctrl('t'), false),
  ] {
    expect student.press(keys).contains("Typing italics") == is_italic
  }
}

test "a terminal's paste is italic as typing would be, but copied text stays as it was" {
  lines = pasted("One\rTwo")
  expect Student("_A_").essay_after("{end}{lines}") == "_AOne_\nTwo"
  expect Student("[]").essay_after("\t{ctrl('t')}{lines}") == "[_One Two_]"
  expect Student("A_B_").essay_after("{shift_end}{ctrl('c')}{end}{ctrl('v')}") == "A_B_A_B_"
}
