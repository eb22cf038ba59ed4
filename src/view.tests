// A Session runs the view with no terminal.
import ./export
import ./file_format
import ./keyboard {
  alt_backspace, alt_down, backspace, ctrl, ctrl_delete, ctrl_end, ctrl_home, ctrl_left, ctrl_right,
  delete, down, end, escape, f1, home, key_of, left, page_down, page_up, pasted, right, shift_end,
  shift_left, shift_up, up,
}
import ./rtf_reader { read_rtf }
import ./samples { bread, bread_sources, example, notation_of, sample_essay }
import ./sources { Source }

type Student { app: App, session: ui.Session }

fn Student.new(notation: Str, size: (Int, Int) = (80, 24)) -> Student {
  Student { app: App(sample_essay(notation)), session: ui.Session.new(size) }
}

// Returns the text on the screen afterward.
fn Student.press(edit self, keys: Str) -> ignorable Text {
  @session.send_keys(keys)
  frame = @session.render((edit provider) => with ui.View = edit provider {
    _ = show(edit @app, FileStatus { name: "essay", is_saved: true })
  })

  frame.text()
}

fn Student.notation(self) -> Text { notation_of(@app.desk.editor.paper.body) }

test "a note is typed in the lower pane, and an earlier one renumbers it" {
  var student = Student("")
  student.press("Bread rose.{ctrl('n')}In 1795.\r Riots!")
  screen = student.press("{home}{right}{ctrl('n')}First\t")
  expect screen.contains("B[1]read rose.[2] Riots!") and screen.contains("3 words · 2 notes")
  expect screen.contains("1. First") and screen.contains("2. In 1795.")
}

test "citations change form as a paragraph moves" {
  var student = Student("One[<c1>]\nTwo[<c2>]\nThree[<b3>]")
  expect student.press("").contains("2. Ibid., 2.")

  var screen = student.press(each(alt_down + "", ctrl('d')))
  expect screen.contains("1. E. H. Carr, What Is History? (1961), 2.")
    and screen.contains("2. Ibid., 1.")

  screen = student.press(alt_down)
  expect screen.contains("One[3]") and screen.contains("3. Carr, What Is History?, 1.")
}

test "a marker that's cut and pasted takes its note, and Ctrl-C and Ctrl-Z don't stop the program" {
  var student = Student("One[first]\nTwo[second]")
  expect student.press(end + ctrl('x')).contains("Cut, with 1 note.")
  screen = student.press("{down}{end}{ctrl('v')}")
  expect screen.contains("Two[1][2]") and screen.contains("2. first")

  student.press("{home}{shift_end}{ctrl('c')}{ctrl('z')}{ctrl('z')}")
  expect student.notation() == "One[first]\nTwo[second]" and not student.session.has_quit()
}

test "the student is told when a note is deleted, or a key is refused" {
  var student = Student("One[first]")
  expect student.press("{end}{backspace}").contains("Deleted 1 note.")
  expect student.press("\t").contains("This paragraph has no notes.")
  expect not student.press("x").contains("This paragraph")
}

test "the student is told of each note that a paste replaces, even if it brings others" {
  var student = Student("A[x]\nB[y]\nC[z][w]")
  student.press("{end}{ctrl('c')}")
  expect student.press("{down}{home}{shift_end}{ctrl('v')}").contains("Deleted 1 note.")
  expect student.press("{down}{home}{shift_end}{ctrl('v')}").contains("Deleted 2 notes.")
  expect student.notation() == "A[x]\n[x]\n[x]"
}

test "a note that's moved, edited or undone isn't called deleted" {
  var student = Student("A[x]\nB")
  for keys in [ctrl('d'), "\t{backspace}", "\r{ctrl('n')}", ctrl('z')] {
    expect not student.press(keys).contains("Deleted")
  }

  expect student.notation() == "B\nA[]"
  expect student.press(ctrl('k')).contains("Cut, with 1 note.")
}

test "Up and Down keep to a column, past a short line" {
  var student = Student("abcdef\nab\nabcdef")
  student.press("{right.repeat(4)}{down}{down}|{up}{up}^{up}<{page_down}{page_down}>")
  expect student.notation() == "<abcde^f\nab\nabcd|ef>"
}

test "the keys that go by words take a marker with its word" {
  var student = Student("one two[x] three four five")
  expect student.press("{ctrl_right}{ctrl_delete}").contains("Deleted 1 note.")
  student.press("{ctrl_end}{alt_backspace}{ctrl('w')}")
  expect student.notation() == "one three "
}

test "Down goes through a citation that wraps, and on to the next note" {
  var student = Student("A[<a1>]B[x]", (30, 24))
  student.press("\t{ctrl_home}{down}{down}!")
  expect student.notation() == "A[<a1>]B[x!]"
}

test "a terminal's paste is one edit" {
  var student = Student("")
  student.press(pasted("One\rTwo\tthree"))
  expect student.notation() == "One\nTwo three"
  student.press(ctrl('z'))
  expect student.notation() == ""
}

test "a source is found, cited and given other pages" {
  var student = Student("A")
  expect student.press("{end}{ctrl('r')}moral").contains("Thompson, E. P.")
  expect student.press("\r79\r").contains("Past & Present 50 (1971): 79")
  student.press("; {ctrl('r')}{down}\r\r\r{ctrl('p')} 5 \r")
  expect student.notation() == "A[<b79>; <a5>]"

  student.press("{ctrl('p')}6{escape}")
  student.press(".")
  expect student.notation() == "A[<b79>; <a5>.]"
}

test "a new source needs a title, and can be cited at once" {
  var student = Student("")
  expect student.press("{ctrl('r')}{ctrl('n')}{right}{right}\rAnn Zane{ctrl('s')}")
    .contains("needs a title")
  expect student.press("The Mill{down}\tAlbion\r4\r1972").contains("Zane, “Mill”")
  expect student.press("\r1–9\r\r3\r").contains("1. Ann Zane, “The Mill,” Albion 4 (1972): 3")
}

test "a document is cited with its date and where it's kept" {
  var student = Student("")
  student.press("{ctrl('r')}{ctrl('n')}{right.repeat(3)}\r\rPetition\r\r1795\rTNA, HO 42\r")
  expect student.press("\rf. 3\r").contains("1. “Petition,” 1795, TNA, HO 42, f. 3")
}

test "an edited book is previewed, listed, found and cited under its editors" {
  var student = Student("")
  preview = student.press("{ctrl('r')}{ctrl('n')}\r\rTradition\r\rEric Hobsbawm; Terence Ranger")
  expect preview.contains("Eric Hobsbawm and Terence Ranger, eds., Tradition")
    and preview.contains("Hobsbawm and Ranger, Tradition")

  entry = "Hobsbawm, Eric, and Terence Ranger, eds. Tradition."
  (above, some(below)) = student.press(ctrl('s')).cut_text(entry) else panic("it isn't listed")
  expect above.contains("Hill") and below.contains("Thompson")

  found = student.press("ranger")
  expect found.contains(entry)
    and not ["Carr", "Hill", "Thompson"].any(name => found.contains(name))
  expect student.press("\r4\r").contains("1. Eric Hobsbawm and Terence Ranger, eds., Tradition, 4")
}

test "changing a source changes its notes, unless the form is canceled" {
  var student = Student("A[<c>]")
  student.press("{ctrl('r')}{ctrl('e')}\r\r Really{ctrl('q')}{ctrl('c')}{escape}")
  expect student.press(escape).contains("What Is History? (1961)")
    and not student.session.has_quit()
  student.press("{ctrl('r')}{ctrl('e')}\r\r Really{ctrl('s')}")
  expect student.press(escape).contains("What Is History? Really (1961)")
}

test "a source is removed only if nothing cites it, and an undo that cites it brings it back" {
  var student = Student("[<c>]")
  expect student.press("{ctrl('r')}{ctrl('d')}").contains("can't be removed")
  student.press(escape)
  expect student.press("{ctrl('x')}{ctrl('r')}{ctrl('d')}n").contains("Carr")
  expect not student.press("{ctrl('d')}y").contains("Carr")
  student.press(escape)
  expect student.press("{ctrl('z')}{ctrl('r')}").contains("• Carr")
}

test "the help fits a standard terminal, and typing doesn't get past it" {
  var student = Student("")
  screen = student.press(each(ctrl('g'), f1 + "") + "x")
  expect Shortcut.all.all(shortcut => screen.contains(shortcut.help))
  expect Shortcut.all.all(shortcut => screen.contains("Ctrl-{"{shortcut.letter}".upper_ascii()}"))
  expect not student.press(escape).contains("Keys") and student.notation() == ""
}

test "Ctrl-H is Backspace and Ctrl-J is Enter, as some terminals send them" {
  var student = Student("")
  student.press("ab{ctrl('h')}{ctrl('j')}c")
  expect student.notation() == "a\nc"
}

const some_keys: List<Text> = [
  "a",
  " ",
  ".",
  "\u{301}",
  "歴",
  "\r",
  "\t",
  backspace,
  delete,
  escape,
  up,
  down,
  right,
  left,
  home,
  end,
  shift_end,
  shift_up,
  shift_left,
  ctrl_left,
  page_down,
  page_up,
  "{ctrl('r')}\r\r",
]

test "after any keys the screen can be drawn, and undo brings the essay back" (
  choices: List<u8>,
  columns: u8,
  rows: u8,
) {
  notation = "One[<a1>. So] two.[<a2>]\n\nThree[<b><c>]"
  var student = Student(notation, (Int(columns) % 100, Int(rows) % 30))
  all_keys = some_keys + Shortcut.all.map(shortcut => key_of(shortcut))
  for choice in choices.first_items(60) { student.press(all_keys[Int(choice) % all_keys.size]) }

  loop {
    student.app.desk.editor.undo() catch _ { break }
  }

  expect student.notation() == notation
}

test "a no-break space at the end of a field is dropped, as any other is" {
  var student = Student("")
  expect student.press("{ctrl('r')}{ctrl('n')}\r\r\u{a0}{ctrl('s')}").contains("needs a title")
  student.press("Bread{ctrl('s')}\r12\u{a0}\r")
  expect student.notation() == "[<d12>]"
}

test "a long message is shown whole, since it may end in the name of a kept file" {
  var student = Student("")
  student.app.message = "Kept the old file as {"history/".repeat(15)}draft.kept/1-draft.txt"
  screen = student.press("").words().list().join("")
  expect screen.contains(student.app.message.replace(" ", ""))
}

test "Ctrl-L goes round the styles and says which, but is refused in a note" {
  var student = Student("A[x]")
  for (name, prefix) in [
    ("quotation", "> "),
    ("heading", "## "),
    ("title", "# "),
    ("ordinary", ""),
  ] {
    expect student.press(ctrl('l')).contains("Style: {name}.")
    expect student.notation() == "{prefix}A[x]"
  }

  expect student.press("\t{ctrl('l')}").contains("A note can't have a style.")
  expect student.notation() == "A[x]"
}

// Opens the essay on bread, and selects from just before one text to just before another.
fn selecting(from: Str, to: Str) -> Student {
  paper = sample_essay(bread, bread_sources)
  text = paper.body.map(cell => "{prose.char_of(cell) else '*'}").join("")
  var app = App(paper)
  app.desk.editor.move_to(text.cut_text(from).0.char_count(), selects: false)
  app.desk.editor.move_to(text.cut_text(to).0.char_count(), selects: true)
  Student { app, session: ui.Session.new((80, 24)) }
}

fn just_before(text: Str) -> Student { selecting(text, text) }

fn Student.essay_after(take self, keys: Str) -> Text {
  @press(keys)
  @notation()
}

test "Enter inside a paragraph keeps its style, and at either end adds an ordinary one" {
  expect just_before("had").essay_after("\r") == bread.replace("had", "\n> had")
  expect just_before("\nRudé").essay_after("\rx") == bread.replace("Rudé", "x\nRudé")
  expect just_before("Crowds").essay_after("\r") == bread.replace("## ", "\n## ")
  expect Student("## ").essay_after("\r") == "## \n"
}

test "paragraphs that are joined have the first one's style, if anything of it is left" {
  expect just_before("So they").essay_after(backspace) == bread.replace("\nSo", "So")
  expect just_before("So they").essay_after("{backspace}{ctrl('z')}") == bread
  expect just_before("Crowds").essay_after("\r{backspace}") == bread
}

test "a note isn't called deleted when its paragraph is joined to one of another style" {
  var student = just_before("Riots")
  expect not student.press(backspace).contains("Deleted")
  expect student.notation() == bread.replace("\n> ", "")
}

test "Ctrl-L leaves out the paragraph that a selection only reaches the start of" {
  expect selecting("He wrote", "So they").essay_after(ctrl('l')) == bread.replace("He", "> He")
}

test "a pasted selection brings the styles of the paragraphs that it makes by itself" {
  expect just_before("Bread").essay_after("{ctrl('a')}{ctrl('x')}{ctrl('v')}") == bread

  var student = selecting("wrote:", "they")
  screen = student.press("{ctrl('c')}{page_down}{home}{right.repeat(5)}{ctrl('v')}")
  expect student.notation()
    == bread.replace("agreed", "wrote:\n> Riots had rules.[<a12>]\nSo agreed")
  expect screen.contains("So agreed.[4]") and screen.contains("3. Ibid., 12.")
}

test "a selection with no line break takes the style where it lands, as does a terminal's paste" {
  expect Student("# A\n> ").essay_after("{shift_end}{ctrl('c')}{down}{ctrl('v')}") == "# A\n> A"
  expect Student("> ").essay_after(pasted("One\rTwo\r")) == "> One\n> Two\n> "
}

// Counts the spaces before a text, after the margin.
fn indent_of(screen: Str, text: Str) -> Int? {
  line = try screen.lines().first_where(row => row.trim().starts_with(text))
  line.size - line.trim_start().size - 1
}

test "a quotation keeps its style as it moves, and what followed it is indented again" {
  var student = just_before("had")
  before = student.press("")
  expect indent_of(before, "He wrote:") == 4 and indent_of(before, "Rudé agreed.") == 4
  expect indent_of(before, "So they did.") == 0

  after = student.press(each(ctrl('d').repeat(3), "{ctrl('k')}{ctrl_end}{ctrl('v')}"))
  quotation = "\n> Riots had rules.[<a12>]"
  expect student.notation() == bread.replace(quotation, "") + quotation
  expect indent_of(after, "So they did.") == 4 and after.contains("Crowds[1]")
  expect after.contains("1. E. P. Thompson, The Making")
    and after.contains("3. Thompson, Making, 12.")
}

test "Ctrl-T leaves selected citations, markers and their notes alone" {
  var student = just_before("\nRudé")
  student.press("\t{home}Cf. {ctrl('a')}{ctrl('t')}")
  expect student.notation() == bread.replace("<a13>", "_Cf. _<a13>")
  expect student.press("\r{ctrl('a')}{ctrl('t')}").contains("2. Cf. ibid., 13.")
  expect student.notation() == """
    # _Bread_
    _He wrote:_
    > _Riots had rules._[<a12>]
    _So they did._
    ## _Crowds_[_Cf. _<a13>]
    _Rudé agreed._[<b5>]
    """
}

test "typing is italic after an italic character, but not a marker, a citation or a line break" {
  expect Student("_A_").essay_after("x{end}y\rz") == "x_Ay_\nz"
  expect Student("_A_[_b_<c>]").essay_after("{end}x\ty{home}{right}z") == "_A_[_bz_<c>y]x"
  expect Student("_A_B").essay_after("{right}{shift_end}x") == "_Ax_"
  expect Student("A_B_").essay_after("{right}{shift_end}x") == "Ax"
}

test "Ctrl-T switches what's typed next, unless the cursor moves first" {
  for still in ["", ctrl('s'), ctrl('l').repeat(4), delete, ctrl('t').repeat(2)] {
    expect Student("A").essay_after("{end}{ctrl('t')}{still}xy") == "A_xy_"
  }

  expect Student("A").essay_after("{end}{ctrl('t')}{home}{end}x") == "Ax"
  expect Student("_A_").essay_after("{end}{ctrl('t')}{home}{end}x") == "_Ax_"
  expect Student("").essay_after("{ctrl('t')}{ctrl('n')}x{ctrl('t')}y\rz") == "[x_y_]z"
}

test "the screen says when typing would be italic" {
  var student = Student("")
  for (keys, is_italic) in [
    ("a", false),
    (ctrl('t'), true),
    ("b", true),
    (home, false),
    (end, true),
    (ctrl('t'), false),
  ] {
    expect student.press(keys).contains("Typing italics") == is_italic
  }
}

test "a terminal's paste is italic as typing would be, but copied text stays as it was" {
  lines = pasted("One\rTwo")
  expect Student("_A_").essay_after("{end}{lines}") == "_AOne_\nTwo"
  expect Student("[]").essay_after("\t{ctrl('t')}{lines}") == "[_One Two_]"
  expect Student("A_B_").essay_after("{shift_end}{ctrl('c')}{end}{ctrl('v')}") == "A_B_A_B_"
}

// Returns the keys that fill in a new book called Bread.
fn new_book(names: Str, are_editors: Bool) -> Text {
  fields = if are_editors { "\rBread\r\r{names}" } else { "{names}\rBread" }
  "{ctrl('r')}{ctrl('n')}\r{fields}"
}

test "the form refuses a name that would be misread, keeps it, and says how to put it right" {
  (names, advice) = each(
    ("Douglas Hay and Peter Linebaugh", "put ; between people"),
    ("Douglas Hay & Peter Linebaugh", "put ; between people"),
    ("Ann Lee et al.", "name everyone"),
    ("Ann Lee; et al.", "name everyone"),
    ("King, Jr., Martin Luther", "put Jr. or Sr. last"),
    ("King Jr., Martin Luther", "put Jr. or Sr. last"),
    ("Martin Luther King jr.", "with a capital"),
  )

  var student = Student("")
  screen = student.press(new_book(names, each(false, true)) + ctrl('s'))
  expect screen.contains(names) and screen.contains(advice)
  expect student.app.desk.editor.paper.listed_sources().size == 3

  // The cursor is in the field that's at fault.
  student.press("{end},{ctrl('s')}")
  expect student.app.desk.editor.paper.listed_sources().size == 4
}

test "the form saves names that only look like those" {
  names = each(
    "Douglas Hay; Peter Linebaugh",
    "Ministry of Agriculture and Fisheries,",
    "Ayn Rand",
    "JR Green",
    "King, Martin Luther, Jr.",
  )

  var student = Student("")
  student.press(new_book(names, each(false, true)) + ctrl('s'))
  expect student.app.desk.editor.paper.listed_sources().size == 4
}

test "a saved source with such a name prints as before, and its tallest form shows the reason" {
  chapter = Source { kind: :chapter, authors: "King Jr., Martin", title: "Bread ".repeat(100) }
  var student = Student {
    app: App(sample_essay("[<a>]", [chapter])),
    session: ui.Session.new((80, 24)),
  }

  expect student.press("").contains("1. Martin King Jr., “Bread")
  screen = student.press("{ctrl('r')}{ctrl('e')}{ctrl('s')}")
  expect screen.contains("Authors: put Jr. or Sr. last, with a capital, as in “King, Martin, Jr.”")
  expect screen.contains("To keep a name whole, end it with a comma.")
}

test "ibid has a small letter alone in brackets after other words, and after cp." {
  notes = [
    ("She asks “Who pays?” (*) and gives no answer.", "ibid., 2"),
    ("The price was 3s. 6d. (*) in May.", "ibid., 3"),
    ("Cp. *", "ibid., 4."),
    ("Bread rose. *", "Ibid., 5."),
    ("Bread rose. (*.)", "Ibid., 6"),
    ("(*)", "Ibid., 7"),
  ]

  var notation = "[<a1>]"
  for index, (typed, _) in notes { notation.add("[{typed.replace("*", "<a{index + 2}>")}]") }

  paper = sample_essay(notation)
  screen = Student(notation, (80, 40)).press("")
  for index, (typed, citation) in notes {
    note = typed.replace("*", citation)
    expect screen.contains("{index + 2}. {note}")
    expect export.plain_text(paper).lines().has("{index + 2}. {note}")
    expect read_rtf(export.rich_text(paper)).footnotes.has("[{index + 2}] {note}")
  }
}

test "a search finds initials only as they're spaced" {
  for (query, is_found) in [("E. P. Thompson", true), ("E.P. Thompson", false)] {
    var student = Student {
      app: App(file_format.decode(example)),
      session: ui.Session.new((80, 24)),
    }

    screen = student.press("{ctrl('r')}{query}")
    expect screen.count("• Thompson, E. P.") == if is_found { 2 } else { 0 }
    expect screen.contains("No sources here. Enter adds one.") != is_found
  }
}
