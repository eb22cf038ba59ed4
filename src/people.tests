// How authors, editors and suffixes are worded, filed and found.
import extra/term_ui as ui
import ./chicago
import ./export
import ./keyboard { ctrl }
import ./samples { sample_essay }
import ./source_form { Form }
import ./sources { Kind, Library, Source }
import ./wording { references }

const hunt = Source { authors: "Lynn Hunt", title: "Inventing Human Rights", date: "2007" }

test "a book with editors and no author is cited and filed under its editors" {
  tradition = Source {
    editors: "Eric Hobsbawm; Terence Ranger",
    title: "The Invention of Tradition",
    place: "Cambridge",
    publisher: "CUP",
    date: "1983",
  }

  expect references("[<a1>][<b20>][<a4>][<a5>]", [tradition, hunt]) == [
    "1. Eric Hobsbawm and Terence Ranger, eds., The Invention of Tradition (Cambridge: CUP, 1983), 1.",
    "2. Lynn Hunt, Inventing Human Rights (2007), 20.",
    "3. Hobsbawm and Ranger, Invention of Tradition, 4.",
    "4. Ibid., 5.",
    "Hobsbawm, Eric, and Terence Ranger, eds. The Invention of Tradition. Cambridge: CUP, 1983.",
    "Hunt, Lynn. Inventing Human Rights. 2007.",
  ]
  expect export.rich_text(sample_essay("[<a1>]", [tradition]))
    .contains(`Hobsbawm, Eric, and Terence Ranger, eds. {\i The Invention of Tradition}.`)
}

test "one editor is ed., and four are eds. even after et al." {
  list = [
    Source { editors: "Lynn Hunt", title: "The New Cultural History", date: "1989" },
    Source { editors: "Ann Lee; Bo Ray; Cy Fox; Di Orr", title: "Bread", date: "2001" },
  ]
  expect references("[<a3>][<b9>][<a4>][<b10>]", list) == [
    "1. Lynn Hunt, ed., The New Cultural History (1989), 3.",
    "2. Ann Lee et al., eds., Bread (2001), 9.",
    "3. Hunt, New Cultural History, 4.",
    "4. Lee et al., Bread, 10.",
    "Hunt, Lynn, ed. The New Cultural History. 1989.",
    "Lee, Ann, Bo Ray, Cy Fox, and Di Orr, eds. Bread. 2001.",
  ]
}

test "editors follow the title in a book that has an author, and in a chapter" {
  list = [
    Source {
      authors: "Edmund Burke",
      editors: "J. G. A. Pocock",
      title: "Reflections",
      date: "1987",
    },
    Source {
      kind: :chapter,
      title: "Preface",
      found_in: "Bread",
      editors: "Ann Lee",
      date: "2001",
    },
  ]
  expect references("[<a8>][<b2>]", list) == [
    "1. Edmund Burke, Reflections, ed. J. G. A. Pocock (1987), 8.",
    "2. “Preface,” in Bread, ed. Ann Lee (2001), 2.",
    "Burke, Edmund. Reflections. Edited by J. G. A. Pocock. 1987.",
    "“Preface.” In Bread, edited by Ann Lee. 2001.",
  ]
}

test "a name with Jr. is the same however it's typed" {
  authors = each(
    "Martin Luther King Jr.",
    "Martin Luther King, Jr.",
    "King, Martin Luther, Jr.",
    "Martin Luther King Jr",
  )
  king = Source { authors, title: "Why We Can’t Wait", date: "1964" }
  expect references("[<a2>][<b20>][<a3>]", [king, hunt]) == [
    "1. Martin Luther King Jr., Why We Can’t Wait (1964), 2.",
    "2. Lynn Hunt, Inventing Human Rights (2007), 20.",
    "3. King, Why We Can’t Wait, 3.",
    "Hunt, Lynn. Inventing Human Rights. 2007.",
    "King, Martin Luther, Jr. Why We Can’t Wait. 1964.",
  ]
}

test "an editor's Jr. comes before ed." {
  narratives = Source {
    editors: "Henry Louis Gates Jr.",
    title: "The Classic Slave Narratives",
    date: "1987",
  }

  expect references("[<a9>]", [narratives]) == [
    "1. Henry Louis Gates Jr., ed., The Classic Slave Narratives (1987), 9.",
    "Gates, Henry Louis, Jr., ed. The Classic Slave Narratives. 1987.",
  ]
}

test "Jr. files before Sr., and a name that ends in a comma stays whole" {
  list = [
    Source { authors: "Arthur Schlesinger Sr.", title: "The Colonial Merchants", date: "1918" },
    Source { authors: "Arthur Schlesinger Jr.", title: "The Vital Center", date: "1949" },
    Source { kind: :document, authors: "George III,", title: "Proclamation", date: "1763" },
  ]
  expect references("[<a>][<b>][<c>]", list)[3..] == [
    "George III. “Proclamation.” 1763.",
    "Schlesinger, Arthur, Jr. The Vital Center. 1949.",
    "Schlesinger, Arthur, Sr. The Colonial Merchants. 1918.",
  ]
}

test "a name or a title that's pasted with no-break spaces is read as it looks" {
  list = [
    Source { authors: "Martin Luther King\u{a0}Jr.", title: "Why We Can’t Wait" },
    Source { authors: "Marc\u{a0}Bloch\u{a0}", title: "The\u{a0}Royal Touch\u{202f}: Scrofula" },
  ]
  expect references("[<a>][<b>][<a>][<b>]", list)[2..] == [
    "3. King, Why We Can’t Wait.",
    "4. Bloch, Royal Touch.",
    "Bloch, Marc. The\u{a0}Royal Touch\u{202f}: Scrofula.",
    "King, Martin Luther, Jr. Why We Can’t Wait.",
  ]
}

// The tests below draw the people behind a source, and type their names as a student might. The
// answers come from the people, and never from reading the names.

// These are in filing order. There are few, so that people often share one.
table Surname | word: Str {
  lee         | "Lee"
  leeds       | "Leeds"
  ray         | "Ray"
}

table Given | words: Str {
  blank     | ""
  ann       | "Ann"
  ann_mae   | "Ann Mae"
  bo        | "Bo"
}

table Suffix | word: Str {
  blank      | ""
  junior     | "Jr."
  senior     | "Sr."
}

table Gap         | typed: Str {
  space           | " "
  spaces          | "  "
  comma           | ","
  comma_and_space | ", "
  spaced_comma    | " , "
}

// These all look the same.
table Space       | typed: Str {
  plain           | " "
  no_break        | "\u{a0}"
  narrow_no_break | "\u{202f}"
  thin            | "\u{2009}"
}

// How a name is typed, which mustn't make any difference.
type Habit { is_turned: Bool, before_suffix: Gap, has_full_stop: Bool, space: Space }

type Person { surname: Surname, given: Given, suffix: Suffix, habit: Habit }
type People = List<Person> where 1 <= it.size <= 5

fn Person.natural(self) -> Text { "{@given.words} {@surname.word} {@suffix.word}".trim() }

fn Person.turned(self) -> Text {
  [@surname.word, @given.words, @suffix.word].filter(part => part != "").join(", ")
}

fn Person.typed(self) -> Text {
  plain = Person { ..self, suffix: :blank }
  name = if @habit.is_turned { plain.turned() } else { plain.natural() }
  if @suffix is :blank { return name }
  suffix = if @habit.has_full_stop { @suffix.word } else { @suffix.word.trim_suffix(".") }
  "{name}{@habit.before_suffix.typed}{suffix}"
}

fn typed(people: People) -> Text {
  people.map(person => " {person.typed()} ".replace(" ", person.habit.space.typed)).join(";")
}

// A comma comes before "and" after two or more names, or after one that has a comma in it.
fn series(names: [Text]) -> Text {
  if names.size == 1 { return names[0] }
  before = names[..names.size - 1].join(", ")
  "{before}{if before.has(',') { "," } else { "" }} and {names[names.size - 1]}"
}

fn in_note(names: [Text]) -> Text {
  if names.size <= 3 { series(names) } else { "{names[0]} et al." }
}

fn ended(text: Str) -> Text { "{text.trim_suffix(".")}." }

// Returns the full form, the short form and the entry in the bibliography.
fn wordings(source: Source) -> List<Text> {
  [
    chicago.full_citation(source, "").text(),
    chicago.short_citation(source, "").text(),
    chicago.bibliography_entry(source).text(),
  ]
}

test "every wording names a book's authors first, or else its editors" (people: People) {
  names = people.map(person => person.natural())
  full = in_note(names)
  short = in_note(people.map(person => copy person.surname.word))
  listed = series([people[0].turned()][..] + names[1..])
  role = if people.size == 1 { "ed." } else { "eds." }

  expect wordings(Source { authors: typed(people), title: "T" })
    == ["{full}, T", "{short}, T", "{ended(listed)} T."]
  expect wordings(Source { authors: each("", " ; "), editors: typed(people), title: "T" })
    == ["{full}, {role}, T", "{short}, T", "{listed}, {role} T."]
  expect wordings(Source { authors: "Al Ash", editors: typed(people), title: "T" })
    == ["Al Ash, T, ed. {full}", "Ash, T", "Ash, Al. T. Edited by {ended(series(names))}"]
  expect wordings(Source { kind: :chapter, found_in: "B", editors: typed(people), title: "T" })
    == ["“T,” in B, ed. {full}", "“T”", "“T.” In B, edited by {ended(series(names))}"]
}

test "any name that ends in a comma is printed whole" (first: Person, others: List<(Gap, Person)>) {
  name = first.typed() + others.map(((gap, person)) => "{gap.typed}{person.typed()}").join("")
  expect wordings(Source { authors: "{name},", title: "T" })
    == ["{name}, T", "{name}, T", "{ended(name)} T."]
}

type Title = alder | beech
type Book { people: People, are_editors: Bool, title: Title }

fn Book.source(self) -> Source {
  if @are_editors {
    Source { editors: typed(@people), title: @title.name }
  } else {
    Source { authors: typed(@people), editors: "Al Ash", title: @title.name }
  }
}

fn Book.rank(self) -> (List<(Int, Int, Int)>, Int) {
  (@people.map(person => (Int(person.surname), Int(person.given), Int(person.suffix))), Int(@title))
}

test "books file by their people and then their titles, whether they wrote or edited them" (
  books: List<Book>,
) {
  var library = Library.new()
  ids = books.map(book => library.add(book.source()))
  expect library.in_filing_order(ids) == ids.sorted_by(id => books[Int(id)].rank())
}

test "a search finds any source by anyone who wrote or edited it" (
  kind: Kind,
  authors: People,
  editors: People,
) {
  source = Source { kind, authors: typed(authors), editors: typed(editors), title: "T" }
  for person in authors + editors { expect source.matches(person.natural()) }
}

fn is_saved_by_form(source: Source) -> Bool {
  var form = Form { typed: source }, session = ui.Session.new((80, 24)), is_saved = false
  session.send_keys(ctrl('s'))
  _ = session.render((edit provider) => with ui.View = edit provider {
    if source_form.show(edit form) is :accepted { is_saved = true }
  })

  is_saved
}

// None of these is part of anyone's given names or surname.
table Stray    | words: Str {
  conjunction  | "and"
  ampersand    | "&"
  others       | "et al"
  dotted       | "et. al"
  run_together | "et.al"
  junior       | "Jr"
  senior       | "Sr"
  small_junior | "jr"
  small_senior | "sr"
}

// A stray word after a name, and perhaps before another.
type Slip { gap: Gap, stray: Stray, has_full_stop: Bool, next: (Gap, Person)? }

fn Slip.typed(self) -> Text {
  next = @next.map(((gap, person)) => gap.typed + person.typed()) else ""
  "{@gap.typed}{@stray.words}{if @has_full_stop { "." } else { "" }}{next}"
}

test "the form saves names just if no stray word would be taken for part of one" (
  others: People,
  person: Person,
  slip: Slip?,
  ends_in_comma: Bool,
  is_first: Bool,
  kind: Kind,
) {
  name = person.typed() + (slip?.typed() else "") + if ends_in_comma { ", " } else { "" }
  spaced = name.replace(" ", person.habit.space.typed)
  names = if is_first { "{spaced};{typed(others)}" } else { "{typed(others)};{spaced}" }
  is_suffix =
    slip is some(Slip { stray: :junior | :senior, next: none, .. }) and person.suffix is :blank
  is_sound = slip is none or is_suffix or ends_in_comma

  expect is_saved_by_form(Source { kind, authors: names, title: "T" }) == is_sound
  expect is_saved_by_form(Source { kind, editors: names, title: "T" })
    == (is_sound or kind is :article | :document)
}
