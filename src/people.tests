// Draws the people behind a source, types their names as a student might, and checks how the source
// is worded, filed and found. The answers come from the people, and never from reading the names.
import extra/term_ui as ui
import ./chicago
import ./keyboard { ctrl }
import ./source_form { Form }
import ./sources { Kind, Library, Source }

// These are in filing order. There are few, so that people often share one.
table Surname | word: Str {
  lee         | "Lee"
  leeds       | "Leeds"
  ray         | "Ray"
}

table Given | words: Str {
  blank     | ""
  ann       | "Ann"
  ann_mae   | "Ann Mae"
  bo        | "Bo"
}

table Suffix | word: Str {
  blank      | ""
  junior     | "Jr."
  senior     | "Sr."
}

table Gap         | typed: Str {
  space           | " "
  spaces          | "  "
  comma           | ","
  comma_and_space | ", "
  spaced_comma    | " , "
}

// These all look the same.
table Space       | typed: Str {
  plain           | " "
  no_break        | "\u{a0}"
  narrow_no_break | "\u{202f}"
  thin            | "\u{2009}"
}

// How a name is typed, which mustn't make any difference.
type Habit { is_turned: Bool, before_suffix: Gap, has_full_stop: Bool, space: Space }

type Person { surname: Surname, given: Given, suffix: Suffix, habit: Habit }
type People = List<Person> where 1 <= it.size <= 5

fn Person.natural(self) -> Text { "{@given.words} {@surname.word} {@suffix.word}".trim() }

fn Person.turned(self) -> Text {
  [@surname.word, @given.words, @suffix.word].filter(part => part != "").join(", ")
}

fn Person.typed(self) -> Text {
  plain = Person { ..self, suffix: :blank }
  name = if @habit.is_turned { plain.turned() } else { plain.natural() }
  if @suffix is :blank { return name }
  suffix = if @habit.has_full_stop { @suffix.word } else { @suffix.word.trim_suffix(".") }
  "{name}{@habit.before_suffix.typed}{suffix}"
}

fn typed(people: People) -> Text {
  people.map(person => " {person.typed()} ".replace(" ", person.habit.space.typed)).join(";")
}

// A comma comes before "and" after two or more names, or after one that has a comma in it.
fn series(names: [Text]) -> Text {
  if names.size == 1 { return names[0] }
  before = names[..names.size - 1].join(", ")
  "{before}{if before.has(',') { "," } else { "" }} and {names[names.size - 1]}"
}

fn in_note(names: [Text]) -> Text {
  if names.size <= 3 { series(names) } else { "{names[0]} et al." }
}

fn ended(text: Str) -> Text { "{text.trim_suffix(".")}." }

// Returns the full form, the short form and the entry in the bibliography.
fn wordings(source: Source) -> List<Text> {
  [
    chicago.full_citation(source, "").text(),
    chicago.short_citation(source, "").text(),
    chicago.bibliography_entry(source).text(),
  ]
}

test "every wording names a book's authors first, or else its editors" (people: People) {
  names = people.map(person => person.natural())
  full = in_note(names)
  short = in_note(people.map(person => copy person.surname.word))
  listed = series([people[0].turned()][..] + names[1..])
  role = if people.size == 1 { "ed." } else { "eds." }

  expect wordings(Source { authors: typed(people), title: "T" })
    == ["{full}, T", "{short}, T", "{ended(listed)} T."]
  expect wordings(Source { authors: each("", " ; "), editors: typed(people), title: "T" })
    == ["{full}, {role}, T", "{short}, T", "{listed}, {role} T."]
  expect wordings(Source { authors: "Al Ash", editors: typed(people), title: "T" })
    == ["Al Ash, T, ed. {full}", "Ash, T", "Ash, Al. T. Edited by {ended(series(names))}"]
  expect wordings(Source { kind: :chapter, found_in: "B", editors: typed(people), title: "T" })
    == ["“T,” in B, ed. {full}", "“T”", "“T.” In B, edited by {ended(series(names))}"]
}

test "any name that ends in a comma is printed whole" (first: Person, others: List<(Gap, Person)>) {
  name = first.typed() + others.map(((gap, person)) => "{gap.typed}{person.typed()}").join("")
  expect wordings(Source { authors: "{name},", title: "T" })
    == ["{name}, T", "{name}, T", "{ended(name)} T."]
}

type Title = alder | beech
type Book { people: People, are_editors: Bool, title: Title }

fn Book.source(self) -> Source {
  if @are_editors {
    Source { editors: typed(@people), title: @title.name }
  } else {
    Source { authors: typed(@people), editors: "Al Ash", title: @title.name }
  }
}

fn Book.rank(self) -> (List<(Int, Int, Int)>, Int) {
  (@people.map(person => (Int(person.surname), Int(person.given), Int(person.suffix))), Int(@title))
}

test "books file by their people and then their titles, whether they wrote or edited them" (
  books: List<Book>,
) {
  var library = Library.new()
  ids = books.map(book => library.add(book.source()))
  expect library.in_filing_order(ids) == ids.sorted_by(id => books[Int(id)].rank())
}

test "a search finds any source by anyone who wrote or edited it" (
  kind: Kind,
  authors: People,
  editors: People,
) {
  source = Source { kind, authors: typed(authors), editors: typed(editors), title: "T" }
  for person in authors + editors { expect source.matches(person.natural()) }
}

fn is_saved_by_form(source: Source) -> Bool {
  var form = Form { typed: source }, session = ui.Session.new((80, 24)), is_saved = false
  session.send_keys(ctrl('s'))
  _ = session.render((edit provider) => with ui.View = edit provider {
    if source_form.show(edit form) is :accepted { is_saved = true }
  })

  is_saved
}

// None of these is part of anyone's given names or surname.
table Stray    | words: Str {
  conjunction  | "and"
  ampersand    | "&"
  others       | "et al"
  dotted       | "et. al"
  run_together | "et.al"
  junior       | "Jr"
  senior       | "Sr"
  small_junior | "jr"
  small_senior | "sr"
}

// A stray word after a name, and perhaps before another.
type Slip { gap: Gap, stray: Stray, has_full_stop: Bool, next: (Gap, Person)? }

fn Slip.typed(self) -> Text {
  next = @next.map(((gap, person)) => gap.typed + person.typed()) else ""
  "{@gap.typed}{@stray.words}{if @has_full_stop { "." } else { "" }}{next}"
}

test "the form saves names just if no stray word would be taken for part of one" (
  others: People,
  person: Person,
  slip: Slip?,
  ends_in_comma: Bool,
  is_first: Bool,
  kind: Kind,
) {
  name = person.typed() + (slip?.typed() else "") + if ends_in_comma { ", " } else { "" }
  spaced = name.replace(" ", person.habit.space.typed)
  names = if is_first { "{spaced};{typed(others)}" } else { "{typed(others)};{spaced}" }
  is_suffix =
    slip is some(Slip { stray: :junior | :senior, next: none, .. }) and person.suffix is :blank
  is_sound = slip is none or is_suffix or ends_in_comma

  expect is_saved_by_form(Source { kind, authors: names, title: "T" }) == is_sound
  expect is_saved_by_form(Source { kind, editors: names, title: "T" })
    == (is_sound or kind is :article | :document)
}
