import ./export
import ./file_format
import ./rtf_reader { read_rtf }
import ./samples { sample_essay }
import ./sources { Source }
import ./student { Student }
import ./wording { worded_notes }

const list: List<Source> = [
  Source { authors: "Ann Ash", title: "Bread: A History", date: "1990" },
  Source { kind: :document, title: "Petition" },
  Source { authors: "Al Ash", title: "Bread: The Sequel", date: "1995" },
]

fn notes(notation: Str, cited: [Source] = list) -> List<Text> { worded_notes(notation, cited) }

test "each citation is worded for its place" {
  expect notes("[<a1>][<a2>][<a2>][<b>][<a3>][ ]") == [
    "Ann Ash, Bread: A History (1990), 1.",
    "Ibid., 2.",
    "Ibid.",
    "“Petition.”",
    "Ash, Bread, 3.",
    "",
  ]
}

test "ibid has a capital only at the start of a sentence" {
  expect notes("[<a>][See <a>][Cf. <a>][“So?” <a>][(<a>)][So (<a>)]")[1..]
    == ["See ibid.", "Cf. ibid.", "“So?” Ibid.", "(Ibid.)", "So (ibid.)"]
}

test "a bracket, a dash or a no-break space doesn't hide where a sentence starts" {
  expect notes("[<a>][So. (<a>.)][So. (<a>)][Wrong—cf. <a>][“Cf. <a>”][So.\u{a0}<a>]")[1..]
    == ["So. (Ibid.)", "So. (ibid.)", "Wrong—cf. ibid.", "“Cf. ibid.”", "So.\u{a0}Ibid."]
}

test "quotation marks and brackets don't change whether words end a sentence" {
  is_start = each(true, false)
  words = if is_start {
    each("", "In 1795.", "Why?")
  } else {
    each("So", "So;", "Cf.", "Cp.", "So—cp.", "So—e.g.", "So,\u{a0}viz.")
  }

  (open, close) = each(("", ""), ("(", ")"), ("[", "]"), ("“‘", "’”"), ("\"", "\""), ("« ", " »"))
  before = "{open}{words}{close}{each(" ", "\u{a0}")}{each("", "(", "[", "“")}"
  expect starts_sentence(before) == is_start
}

// Words a note that follows a citation of <a>. ⟦ and ⟧ stand for square brackets.
fn second_note(notation: Str) -> Text {
  saved = file_format.encode(sample_essay("[<a>][{notation}]", list))
  paper = file_format.decode(saved.replace("⟦", "[").replace("⟧", "]"))
  Printer(paper).note(1).text()
}

test "alone in brackets, ibid has a capital just if no words come before it" {
  words = each("", "So", "So.", "“Why?”", "_No!_", "1795.", "Хлеб.", "Hay et al.", "<a>", "(<a>)")
  (open, close) = each(("(", ")"), ("⟦", "⟧"), ("( ", "\u{a0})"), ("_(_", "_)_"), ("“(", ")”"))
  note = second_note("{words}{each("", " ")}{open}<a2>{close}{each("", ".", " and so on.")}")
  expect note.contains(if words.is_empty() { "Ibid., 2" } else { "ibid., 2" })
}

test "in brackets that hold more, or aren't closed, ibid can start a sentence" {
  rest = each(".)", " is wrong)", "; <b>)", "<b>)", "", "⟧")
  expect second_note("So. (<a2>{rest}").starts_with("So. (Ibid., 2")
  expect second_note("So (<a2>{rest}").starts_with("So (ibid., 2")
}

test "ibid has a small letter alone in brackets after other words, and after cp." {
  cases = [
    ("She asks “Who pays?” (*) and gives no answer.", "ibid., 2"),
    ("The price was 3s. 6d. (*) in May.", "ibid., 3"),
    ("Cp. *", "ibid., 4."),
    ("Bread rose. *", "Ibid., 5."),
    ("Bread rose. (*.)", "Ibid., 6"),
    ("(*)", "Ibid., 7"),
  ]

  var notation = "[<a1>]"
  for index, (typed, _) in cases { notation.add("[{typed.replace("*", "<a{index + 2}>")}]") }

  paper = sample_essay(notation)
  screen = Student(notation, (80, 40)).press("")
  for index, (typed, citation) in cases {
    note = typed.replace("*", citation)
    expect screen.contains("{index + 2}. {note}")
    expect export.plain_text(paper).lines().has("{index + 2}. {note}")
    expect read_rtf(export.rich_text(paper)).footnotes.has("[{index + 2}] {note}")
  }
}

test "punctuation that's typed after a citation fits in with it" {
  expect notes("[<a>][<a>. More.][<a>  ]")[1..] == ["Ibid. More.", "Ibid."]
  expect notes("[<b>, which failed.]") == ["“Petition,” which failed."]
}

test "citations that touch are set apart" {
  expect notes("[<b1><b2>]") == ["“Petition,” 1; “Petition,” 2."]
}

test "italics never change a note's words, capitals or punctuation" (choices: List<(u8, Bool)>) {
  parts = ["<a>", "<a1>", "<b>", "<c>", "][", ".", ",", " ", "Cf.", "So?", "“", "”"]
  cited = [list[0], Source { kind: :document, title: `On "Rye"` }, Source { title: "“Why?”" }]
  var notation = ""
  for (choice, is_italic) in choices {
    part = parts[Int(choice) % parts.size]
    notation.add(if is_italic and part[0] is not '<' | ']' { "_{part}_" } else { "{part}" })
  }

  expect notes("[<a>][{notation}]", cited) == notes("[<a>][{notation.replace("_", "")}]", cited)
}
