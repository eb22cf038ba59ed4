// Styles and italics, as the student's keys change them.
import ./keyboard {
  backspace, ctrl, ctrl_end, delete, down, end, home, page_down, pasted, right, shift_end,
}
import ./samples { bread, bread_sources, sample_essay }
import ./student { Student }

// Opens the essay on bread, and selects from just before one text to just before another.
fn selecting(from: Str, to: Str) -> Student {
  paper = sample_essay(bread, bread_sources)
  text = paper.body.map(cell => "{prose.char_of(cell) else '*'}").join("")
  var student = Student.editing(paper)
  student.app.desk.editor.move_to(text.cut_text(from).0.char_count(), selects: false)
  student.app.desk.editor.move_to(text.cut_text(to).0.char_count(), selects: true)
  student
}

fn just_before(text: Str) -> Student { selecting(text, text) }

test "Ctrl-L goes round the styles and says which, but is refused in a note" {
  var student = Student("A[x]")
  for (name, prefix) in [
    ("quotation", "> "),
    ("heading", "## "),
    ("title", "# "),
    ("ordinary", ""),
  ] {
    expect student.press(ctrl('l')).contains("Style: {name}.")
    expect student.notation() == "{prefix}A[x]"
  }

  expect student.press("\t{ctrl('l')}").contains("A note can't have a style.")
  expect student.notation() == "A[x]"
}

test "Ctrl-L leaves out the paragraph that a selection only reaches the start of" {
  expect selecting("He wrote", "So they").essay_after(ctrl('l')) == bread.replace("He", "> He")
}

test "Enter inside a paragraph keeps its style, and at either end adds an ordinary one" {
  expect just_before("had").essay_after("\r") == bread.replace("had", "\n> had")
  expect just_before("\nRudé").essay_after("\rx") == bread.replace("Rudé", "x\nRudé")
  expect just_before("Crowds").essay_after("\r") == bread.replace("## ", "\n## ")
  expect Student("## ").essay_after("\r") == "## \n"
}

test "paragraphs that are joined have the first one's style, if anything of it is left" {
  expect just_before("So they").essay_after(backspace) == bread.replace("\nSo", "So")
  expect just_before("So they").essay_after("{backspace}{ctrl('z')}") == bread
  expect just_before("Crowds").essay_after("\r{backspace}") == bread
}

test "a note isn't called deleted when its paragraph is joined to one of another style" {
  var student = just_before("Riots")
  expect not student.press(backspace).contains("Deleted")
  expect student.notation() == bread.replace("\n> ", "")
}

test "a pasted selection brings the styles of the paragraphs that it makes by itself" {
  expect just_before("Bread").essay_after("{ctrl('a')}{ctrl('x')}{ctrl('v')}") == bread

  var student = selecting("wrote:", "they")
  screen = student.press("{ctrl('c')}{page_down}{home}{right.repeat(5)}{ctrl('v')}")
  expect student.notation()
    == bread.replace("agreed", "wrote:\n> Riots had rules.[<a12>]\nSo agreed")
  expect screen.contains("So agreed.[4]") and screen.contains("3. Ibid., 12.")
}

test "a selection with no line break takes the style where it lands, as does a terminal's paste" {
  expect Student("# A\n> ").essay_after("{shift_end}{ctrl('c')}{down}{ctrl('v')}") == "# A\n> A"
  expect Student("> ").essay_after(pasted("One\rTwo\r")) == "> One\n> Two\n> "
}

// Counts the spaces before a text, after the margin.
fn indent_of(screen: Str, text: Str) -> Int? {
  line = try screen.lines().first_where(row => row.trim().starts_with(text))
  line.size - line.trim_start().size - 1
}

test "a quotation keeps its style as it moves, and what followed it is indented again" {
  var student = just_before("had")
  before = student.press("")
  expect indent_of(before, "He wrote:") == 4 and indent_of(before, "Rudé agreed.") == 4
  expect indent_of(before, "So they did.") == 0

  after = student.press(each(ctrl('d').repeat(3), "{ctrl('k')}{ctrl_end}{ctrl('v')}"))
  quotation = "\n> Riots had rules.[<a12>]"
  expect student.notation() == bread.replace(quotation, "") + quotation
  expect indent_of(after, "So they did.") == 4 and after.contains("Crowds[1]")
  expect after.contains("1. E. P. Thompson, The Making")
    and after.contains("3. Thompson, Making, 12.")
}

test "Ctrl-T leaves selected citations, markers and their notes alone" {
  var student = just_before("\nRudé")
  student.press("\t{home}Cf. {ctrl('a')}{ctrl('t')}")
  expect student.notation() == bread.replace("<a13>", "_Cf. _<a13>")
  expect student.press("\r{ctrl('a')}{ctrl('t')}").contains("2. Cf. ibid., 13.")
  expect student.notation() == """
    # _Bread_
    _He wrote:_
    > _Riots had rules._[<a12>]
    _So they did._
    ## _Crowds_[_Cf. _<a13>]
    _Rudé agreed._[<b5>]
    """
}

test "typing is italic after an italic character, but not a marker, a citation or a line break" {
  expect Student("_A_").essay_after("x{end}y\rz") == "x_Ay_\nz"
  expect Student("_A_[_b_<c>]").essay_after("{end}x\ty{home}{right}z") == "_A_[_bz_<c>y]x"
  expect Student("_A_B").essay_after("{right}{shift_end}x") == "_Ax_"
  expect Student("A_B_").essay_after("{right}{shift_end}x") == "Ax"
}

test "Ctrl-T switches what's typed next, unless the cursor moves first" {
  for still in ["", ctrl('s'), ctrl('l').repeat(4), delete, ctrl('t').repeat(2)] {
    expect Student("A").essay_after("{end}{ctrl('t')}{still}xy") == "A_xy_"
  }

  expect Student("A").essay_after("{end}{ctrl('t')}{home}{end}x") == "Ax"
  expect Student("_A_").essay_after("{end}{ctrl('t')}{home}{end}x") == "_Ax_"
  expect Student("").essay_after("{ctrl('t')}{ctrl('n')}x{ctrl('t')}y\rz") == "[x_y_]z"
}

test "the screen says when typing would be italic" {
  var student = Student("")
  for (keys, is_italic) in [
    ("a", false),
    (ctrl('t'), true),
    ("b", true),
    (home, false),
    (end, true),
    (ctrl('t'), false),
  ] {
    expect student.press(keys).contains("Typing italics") == is_italic
  }
}

test "a terminal's paste is italic as typing would be, but copied text stays as it was" {
  lines = pasted("One\rTwo")
  expect Student("_A_").essay_after("{end}{lines}") == "_AOne_\nTwo"
  expect Student("[]").essay_after("\t{ctrl('t')}{lines}") == "[_One Two_]"
  expect Student("A_B_").essay_after("{shift_end}{ctrl('c')}{end}{ctrl('v')}") == "A_B_A_B_"
}
