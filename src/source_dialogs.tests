import ./file_format
import ./keyboard { ctrl, down, end, escape }
import ./samples { example }
import ./student { Student }

test "a source is found, cited and given other pages" {
  var student = Student("A")
  expect student.press("{end}{ctrl('r')}moral").contains("Thompson, E. P.")
  expect student.press("\r79\r").contains("Past & Present 50 (1971): 79")
  student.press("; {ctrl('r')}{down}\r\r\r{ctrl('p')} 5 \r")
  expect student.notation() == "A[<b79>; <a5>]"

  student.press("{ctrl('p')}6{escape}")
  student.press(".")
  expect student.notation() == "A[<b79>; <a5>.]"
}

test "a search finds initials only as they're spaced" {
  for (query, is_found) in [("E. P. Thompson", true), ("E.P. Thompson", false)] {
    var student = Student.editing(file_format.decode(example))

    screen = student.press("{ctrl('r')}{query}")
    expect screen.count("• Thompson, E. P.") == if is_found { 2 } else { 0 }
    expect screen.contains("No sources here. Enter adds one.") != is_found
  }
}

test "an edited book is previewed, listed, found and cited under its editors" {
  var student = Student("")
  preview = student.press("{ctrl('r')}{ctrl('n')}\r\rTradition\r\rEric Hobsbawm; Terence Ranger")
  expect preview.contains("Eric Hobsbawm and Terence Ranger, eds., Tradition")
    and preview.contains("Hobsbawm and Ranger, Tradition")

  entry = "Hobsbawm, Eric, and Terence Ranger, eds. Tradition."
  (above, some(below)) = student.press(ctrl('s')).cut_text(entry) else panic("it isn't listed")
  expect above.contains("Hill") and below.contains("Thompson")

  found = student.press("ranger")
  expect found.contains(entry)
    and not ["Carr", "Hill", "Thompson"].any(name => found.contains(name))
  expect student.press("\r4\r").contains("1. Eric Hobsbawm and Terence Ranger, eds., Tradition, 4")
}

test "changing a source changes its notes, unless the form is canceled" {
  var student = Student("A[<c>]")
  student.press("{ctrl('r')}{ctrl('e')}\r\r Really{ctrl('q')}{ctrl('c')}{escape}")
  expect student.press(escape).contains("What Is History? (1961)")
    and not student.session.has_quit()
  student.press("{ctrl('r')}{ctrl('e')}\r\r Really{ctrl('s')}")
  expect student.press(escape).contains("What Is History? Really (1961)")
}

test "a source is removed only if nothing cites it, and an undo that cites it brings it back" {
  var student = Student("[<c>]")
  expect student.press("{ctrl('r')}{ctrl('d')}").contains("can't be removed")
  student.press(escape)
  expect student.press("{ctrl('x')}{ctrl('r')}{ctrl('d')}n").contains("Carr")
  expect not student.press("{ctrl('d')}y").contains("Carr")
  student.press(escape)
  expect student.press("{ctrl('z')}{ctrl('r')}").contains("• Carr")
}
