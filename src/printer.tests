import ./file_format
import ./samples { sample_essay }
import ./sources { Kind, Source }
import ./wording { worded_notes }

const list: List<Source> = [
  Source { authors: "Ann Ash", title: "Bread: A History", date: "1990" },
  Source { kind: :document, title: "Petition" },
  Source { authors: "Al Ash", title: "Bread: The Sequel", date: "1995" },
]

fn notes(notation: Str, cited: [Source] = list) -> List<Text> { worded_notes(notation, cited) }

test "each citation is worded for its place" {
  expect notes("[<a1>][<a2>][<a2>][<b>][<a3>][ ]") == [
    "Ann Ash, Bread: A History (1990), 1.",
    "Ibid., 2.",
    "Ibid.",
    "“Petition.”",
    "Ash, Bread, 3.",
    "",
  ]
}

test "ibid has a capital only at the start of a sentence" {
  expect notes("[<a>][See <a>][Cf. <a>][“So?” <a>][(<a>)][So (<a>)]")[1..]
    == ["See ibid.", "Cf. ibid.", "“So?” Ibid.", "(Ibid.)", "So (ibid.)"]
}

test "a bracket, a dash or a no-break space doesn't hide where a sentence starts" {
  expect notes("[<a>][So. (<a>.)][So. (<a>)][Wrong—cf. <a>][“Cf. <a>”][So.\u{a0}<a>]")[1..]
    == ["So. (Ibid.)", "So. (ibid.)", "Wrong—cf. ibid.", "“Cf. ibid.”", "So.\u{a0}Ibid."]
}

test "quotation marks and brackets don't change whether words end a sentence" {
  is_start = each(true, false)
  words = if is_start {
    each("", "In 1795.", "Why?")
  } else {
    each("So", "So;", "Cf.", "Cp.", "So—cp.", "So—e.g.", "So,\u{a0}viz.")
  }

  (open, close) = each(("", ""), ("(", ")"), ("[", "]"), ("“‘", "’”"), ("\"", "\""), ("« ", " »"))
  before = "{open}{words}{close}{each(" ", "\u{a0}")}{each("", "(", "[", "“")}"
  expect starts_sentence(before) == is_start
}

// Words a note that follows a citation of <a>. ⟦ and ⟧ stand for square brackets.
fn second_note(notation: Str) -> Text {
  saved = file_format.encode(sample_essay("[<a>][{notation}]", list))
  paper = file_format.decode(saved.replace("⟦", "[").replace("⟧", "]"))
  Printer(paper).note(1).text()
}

test "alone in brackets, ibid has a capital just if no words come before it" {
  words = each("", "So", "So.", "“Why?”", "_No!_", "1795.", "Хлеб.", "Hay et al.", "<a>", "(<a>)")
  (open, close) = each(("(", ")"), ("⟦", "⟧"), ("( ", "\u{a0})"), ("_(_", "_)_"), ("“(", ")”"))
  note = second_note("{words}{each("", " ")}{open}<a2>{close}{each("", ".", " and so on.")}")
  expect note.contains(if words.is_empty() { "Ibid., 2" } else { "ibid., 2" })
}

test "in brackets that hold more, or aren't closed, ibid can start a sentence" {
  rest = each(".)", " is wrong)", "; <b>)", "<b>)", "", "⟧")
  expect second_note("So. (<a2>{rest}").starts_with("So. (Ibid., 2")
  expect second_note("So (<a2>{rest}").starts_with("So (ibid., 2")
}

test "punctuation that's typed after a citation fits in with it" {
  expect notes("[<a>][<a>. More.][<a>  ]")[1..] == ["Ibid. More.", "Ibid."]
  expect notes("[<b>, which failed.]") == ["“Petition,” which failed."]
}

test "citations that touch are set apart" {
  expect notes("[<b1><b2>]") == ["“Petition,” 1; “Petition,” 2."]
}

test "two cited sources never shorten to the same words" {
  expect notes("[<a>][<c>][<a1>][<c2>]")[2..]
    == ["Ash, Bread: A History (1990), 1.", "Ash, Bread: The Sequel (1995), 2."]
}

// Returns the notes that cite each source for the second time.
fn short_notes(cited: [Source]) -> List<Text> {
  each_once = List.filled_by(cited.size, index => "[<{Char('a' + u8(index))}>]").join("")
  notes("{each_once}[]{each_once}", cited)[cited.size + 1..]
}

test "sources with the same title and date are told apart by what differs" {
  petition = Source { kind: :document, title: "Petition", date: "1795", found_in: "HO 42/34" }
  expect short_notes([petition, Source { ..petition, found_in: "HO 42/35" }])
    == ["“Petition” (HO 42/34, 1795).", "“Petition” (HO 42/35, 1795)."]

  diary = Source { authors: "Sidney Webb", title: "Diary", place: "London", date: "1926" }
  expect short_notes([diary, Source { ..diary, authors: "Beatrice Webb" }])
    == ["Sidney Webb, Diary (1926).", "Beatrice Webb, Diary (1926)."]

  riots = Source { kind: :article, title: "Riots", found_in: "Times", volume: "9", date: "1795" }
  expect short_notes([
    riots,
    Source { ..riots, volume: "10" },
    Source { ..riots, found_in: "Post" },
  ])
    == [
      "“Riots” (Times, vol. 9, 1795).",
      "“Riots” (Times, vol. 10, 1795).",
      "“Riots” (Post, 1795).",
    ]
}

// Each is a small change to one source, so that the drawn sources are often nearly the same.
type Change =
  | given_name
  | suffix
  | no_author
  | subtitle
  | short_title
  | found_in
  | editors
  | volume
  | place
  | publisher
  | date

fn changed(kind: Kind, changes: [Change]) -> Source {
  var source = Source { kind, authors: "Ann Ash", title: "Bread" }
  for change in changes.first_items(4) {
    match change {
      :given_name => source.authors = "Al Ash"
      :suffix => source.authors = "Ann Ash Jr."
      :no_author => source.authors = ""
      :subtitle => source.title = "Bread: A History"
      :short_title => source.short_title = "Bread: A History"
      :found_in => source.found_in += "F"
      :editors => source.editors = if source.editors == "" { "Ann Ash" } else { "Bo Ray" }
      :volume => source.volume += "1"
      :place => source.place += "L"
      :publisher => source.publisher += "P"
      :date => source.date += "2"
    }
  }

  source
}

test "if a reader can tell two sources apart in their first notes, they can in later ones" (
  kind: Kind,
  changes: List<List<Change>>,
) {
  cited = changes.first_items(8).map(own => changed(kind, own))
  first = cited.map(source => notes("[<a>]", [source])[0])
  later = short_notes(cited)
  for one in 0..cited.size {
    for other in 0..one {
      expect later[one] != later[other] or first[one] == first[other]
    }
  }
}

test "italics never change a note's words, capitals or punctuation" (choices: List<(u8, Bool)>) {
  parts = ["<a>", "<a1>", "<b>", "<c>", "][", ".", ",", " ", "Cf.", "So?", "“", "”"]
  cited = [list[0], Source { kind: :document, title: `On "Rye"` }, Source { title: "“Why?”" }]
  var notation = ""
  for (choice, is_italic) in choices {
    part = parts[Int(choice) % parts.size]
    notation.add(if is_italic and part[0] is not '<' | ']' { "_{part}_" } else { "{part}" })
  }

  expect notes("[<a>][{notation}]", cited) == notes("[<a>][{notation.replace("_", "")}]", cited)
}

test "a no-break space or an apostrophe's shape doesn't hide that two sources shorten alike" {
  expect notes("[<a3>][<b3>][<a4>][<b4>]", [
    Source { authors: "Sidney Webb", title: "War\u{a0}Diary", date: "1926" },
    Source { authors: "Beatrice Webb", title: "War Diary", date: "1926" },
  ])[2..] == ["Sidney Webb, War\u{a0}Diary (1926), 4.", "Beatrice Webb, War Diary (1926), 4."]

  expect notes("[<a3>][<b3>][<a4>][<b4>]", [
    Source { authors: "Ann Lee", title: "The King's Peace: Kent", date: "1990" },
    Source { authors: "Ann Lee", title: "The King’s Peace: Essex", date: "1991" },
  ])[2..] == ["Lee, The King's Peace: Kent (1990), 4.", "Lee, The King’s Peace: Essex (1991), 4."]
}

table Spacing | typed: Str {
  plain       | " "
  no_break    | "\u{a0}"
  thin        | "\u{2009}"
  tab         | "\t"
  // An export prints this as a space.
  escape      | "\x1b"
  zero_width  | " \u{200b}"
  doubled     | "  "
}

table Marks | apostrophe: Str | opening: Str | closing: Str {
  straight  | "'"             | "\""         | "\""
  curly     | "’"             | "“"          | "”"
  foreign   | "\u{2bc}"       | "„"          | "“"
}

type Habit { spacing: Spacing = :plain, marks: Marks = :straight }

// Gives a field that's filled in some spaces and marks.
fn Habit.field(self, text: Str) -> Text {
  if text.is_empty() { return "" }
  words = "O'er {@marks.opening}Rye{@marks.closing} {text.replace("Ash", "O'Ash")}"
  words.replace("'", @marks.apostrophe).replace("er ", "er{@spacing.typed}")
}

fn Habit.source(self, source: Source) -> Source {
  Source {
    kind: source.kind,
    authors: @field(source.authors),
    title: @field(source.title),
    short_title: @field(source.short_title),
    found_in: @field(source.found_in),
    editors: @field(source.editors),
    volume: @field(source.volume),
    place: @field(source.place),
    publisher: @field(source.publisher),
    date: @field(source.date),
  }
}

fn letters_and_digits(note: Str) -> List<u8> {
  note.bytes.filter(byte => byte.is_letter() or byte.is_digit())
}

test "how spaces and marks are typed never changes which words a short citation has" (
  kind: Kind,
  drawn: List<(List<Change>, Habit)>,
) {
  cited = drawn.first_items(8)
  plain = short_notes(cited.map(((changes, _)) => Habit {}.source(changed(kind, changes))))
  varied = short_notes(cited.map(((changes, habit)) => habit.source(changed(kind, changes))))
  expect varied.map(note => letters_and_digits(note)) == plain.map(note => letters_and_digits(note))
}

test "a space at the end of a saved field doesn't tell two sources apart" {
  first = Source { kind: :document, title: "Petition", date: "1795", found_in: "HO 42" }
  space = each(" ", "\u{a0}", "\u{3000}", "\n")
  second = Source { ..first, title: "Petition{space}", date: "1795{space}", found_in: "HO 43" }
  expect short_notes([first, second])[0] == "“Petition” (HO 42, 1795)."
}
