import ./keyboard { ctrl, down, end, right }
import ./samples { sample_essay }
import ./student { Student }

test "a new source needs a title, and can be cited at once" {
  var student = Student("")
  expect student.press("{ctrl('r')}{ctrl('n')}{right}{right}\rAnn Zane{ctrl('s')}")
    .contains("needs a title")
  expect student.press("The Mill{down}\tAlbion\r4\r1972").contains("Zane, “Mill”")
  expect student.press("\r1–9\r\r3\r").contains("1. Ann Zane, “The Mill,” Albion 4 (1972): 3")
}

test "a document is cited with its date and where it's kept" {
  var student = Student("")
  student.press("{ctrl('r')}{ctrl('n')}{right.repeat(3)}\r\rPetition\r\r1795\rTNA, HO 42\r")
  expect student.press("\rf. 3\r").contains("1. “Petition,” 1795, TNA, HO 42, f. 3")
}

test "a no-break space at the end of a field is dropped, as any other is" {
  var student = Student("")
  expect student.press("{ctrl('r')}{ctrl('n')}\r\r\u{a0}{ctrl('s')}").contains("needs a title")
  student.press("Bread{ctrl('s')}\r12\u{a0}\r")
  expect student.notation() == "[<d12>]"
}

// Returns the keys that fill in a new book called Bread.
fn new_book(names: Str, are_editors: Bool) -> Text {
  fields = if are_editors { "\rBread\r\r{names}" } else { "{names}\rBread" }
  "{ctrl('r')}{ctrl('n')}\r{fields}"
}

test "the form refuses a name that would be misread, keeps it, and says how to put it right" {
  (names, advice) = each(
    ("Douglas Hay and Peter Linebaugh", "put ; between people"),
    ("Douglas Hay & Peter Linebaugh", "put ; between people"),
    ("Ann Lee et al.", "name everyone"),
    ("Ann Lee; et al.", "name everyone"),
    ("King, Jr., Martin Luther", "put Jr. or Sr. last"),
    ("King Jr., Martin Luther", "put Jr. or Sr. last"),
    ("Martin Luther King jr.", "with a capital"),
  )

  var student = Student("")
  screen = student.press(new_book(names, each(false, true)) + ctrl('s'))
  expect screen.contains(names) and screen.contains(advice)
  expect student.app.desk.editor.paper.listed_sources().size == 3

  // The cursor is in the field that's at fault.
  student.press("{end},{ctrl('s')}")
  expect student.app.desk.editor.paper.listed_sources().size == 4
}

test "the form saves names that only look like those" {
  names = each(
    "Douglas Hay; Peter Linebaugh",
    "Ministry of Agriculture and Fisheries,",
    "Ayn Rand",
    "JR Green",
    "King, Martin Luther, Jr.",
  )

  var student = Student("")
  student.press(new_book(names, each(false, true)) + ctrl('s'))
  expect student.app.desk.editor.paper.listed_sources().size == 4
}

test "a saved source with such a name prints as before, and its tallest form shows the reason" {
  chapter = Source { kind: :chapter, authors: "King Jr., Martin", title: "Bread ".repeat(100) }
  var student = Student.editing(sample_essay("[<a>]", [chapter]))

  expect student.press("").contains("1. Martin King Jr., “Bread")
  screen = student.press("{ctrl('r')}{ctrl('e')}{ctrl('s')}")
  expect screen.contains("Authors: put Jr. or Sr. last, with a capital, as in “King, Martin, Jr.”")
  expect screen.contains("To keep a name whole, end it with a comma.")
}
