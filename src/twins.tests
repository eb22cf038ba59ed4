import ./sources { Kind, Source }
import ./wording { references, worded_notes }

// Returns the notes that cite each source for the second time.
fn short_notes(cited: [Source]) -> List<Text> {
  each_once = List.filled_by(cited.size, index => "[<{Char('a' + u8(index))}>]").join("")
  worded_notes("{each_once}[]{each_once}", cited)[cited.size + 1..]
}

test "two cited sources never shorten to the same words" {
  list = [
    Source { authors: "Ann Ash", title: "Bread: A History", date: "1990" },
    Source { authors: "Al Ash", title: "Bread: The Sequel", date: "1995" },
  ]
  expect worded_notes("[<a>][<b>][<a1>][<b2>]", list)[2..]
    == ["Ash, Bread: A History (1990), 1.", "Ash, Bread: The Sequel (1995), 2."]
}

test "an editor's book and an author's never shorten to the same words" {
  list = [
    Source { editors: "Ann Hill", title: "Revolution: Essays", date: "1999" },
    Source { authors: "Christopher Hill", title: "Revolution: A Study", date: "1940" },
  ]
  expect references("[<a1>][<b2>][<a3>][<b4>]", list)[2..4]
    == ["3. Hill, Revolution: Essays (1999), 3.", "4. Hill, Revolution: A Study (1940), 4."]
}

test "sources with the same title and date are told apart by what differs" {
  petition = Source { kind: :document, title: "Petition", date: "1795", found_in: "HO 42/34" }
  expect short_notes([petition, Source { ..petition, found_in: "HO 42/35" }])
    == ["“Petition” (HO 42/34, 1795).", "“Petition” (HO 42/35, 1795)."]

  diary = Source { authors: "Sidney Webb", title: "Diary", place: "London", date: "1926" }
  expect short_notes([diary, Source { ..diary, authors: "Beatrice Webb" }])
    == ["Sidney Webb, Diary (1926).", "Beatrice Webb, Diary (1926)."]

  riots = Source { kind: :article, title: "Riots", found_in: "Times", volume: "9", date: "1795" }
  expect short_notes([
    riots,
    Source { ..riots, volume: "10" },
    Source { ..riots, found_in: "Post" },
  ])
    == [
      "“Riots” (Times, vol. 9, 1795).",
      "“Riots” (Times, vol. 10, 1795).",
      "“Riots” (Post, 1795).",
    ]
}

test "a no-break space or an apostrophe's shape doesn't hide that two sources shorten alike" {
  expect worded_notes("[<a3>][<b3>][<a4>][<b4>]", [
    Source { authors: "Sidney Webb", title: "War\u{a0}Diary", date: "1926" },
    Source { authors: "Beatrice Webb", title: "War Diary", date: "1926" },
  ])[2..] == ["Sidney Webb, War\u{a0}Diary (1926), 4.", "Beatrice Webb, War Diary (1926), 4."]

  expect worded_notes("[<a3>][<b3>][<a4>][<b4>]", [
    Source { authors: "Ann Lee", title: "The King's Peace: Kent", date: "1990" },
    Source { authors: "Ann Lee", title: "The King’s Peace: Essex", date: "1991" },
  ])[2..] == ["Lee, The King's Peace: Kent (1990), 4.", "Lee, The King’s Peace: Essex (1991), 4."]
}

test "a space at the end of a saved field doesn't tell two sources apart" {
  first = Source { kind: :document, title: "Petition", date: "1795", found_in: "HO 42" }
  space = each(" ", "\u{a0}", "\u{3000}", "\n")
  second = Source { ..first, title: "Petition{space}", date: "1795{space}", found_in: "HO 43" }
  expect short_notes([first, second])[0] == "“Petition” (HO 42, 1795)."
}

// Each is a small change to one source, so that the drawn sources are often nearly the same.
type Change =
  | given_name
  | suffix
  | no_author
  | subtitle
  | short_title
  | found_in
  | editors
  | volume
  | place
  | publisher
  | date

fn changed(kind: Kind, changes: [Change]) -> Source {
  var source = Source { kind, authors: "Ann Ash", title: "Bread" }
  for change in changes.first_items(4) {
    match change {
      :given_name => source.authors = "Al Ash"
      :suffix => source.authors = "Ann Ash Jr."
      :no_author => source.authors = ""
      :subtitle => source.title = "Bread: A History"
      :short_title => source.short_title = "Bread: A History"
      :found_in => source.found_in += "F"
      :editors => source.editors = if source.editors == "" { "Ann Ash" } else { "Bo Ray" }
      :volume => source.volume += "1"
      :place => source.place += "L"
      :publisher => source.publisher += "P"
      :date => source.date += "2"
    }
  }

  source
}

test "if a reader can tell two sources apart in their first notes, they can in later ones" (
  kind: Kind,
  changes: List<List<Change>>,
) {
  cited = changes.first_items(8).map(own => changed(kind, own))
  first = cited.map(source => worded_notes("[<a>]", [source])[0])
  later = short_notes(cited)
  for one in 0..cited.size {
    for other in 0..one {
      expect later[one] != later[other] or first[one] == first[other]
    }
  }
}

table Spacing | typed: Str {
  plain       | " "
  no_break    | "\u{a0}"
  thin        | "\u{2009}"
  tab         | "\t"
  // An export prints this as a space.
  escape      | "\x1b"
  zero_width  | " \u{200b}"
  doubled     | "  "
}

table Marks | apostrophe: Str | opening: Str | closing: Str {
  straight  | "'"             | "\""         | "\""
  curly     | "’"             | "“"          | "”"
  foreign   | "\u{2bc}"       | "„"          | "“"
}

type Habit { spacing: Spacing = :plain, marks: Marks = :straight }

// Gives a field that's filled in some spaces and marks.
fn Habit.field(self, text: Str) -> Text {
  if text.is_empty() { return "" }
  words = "O'er {@marks.opening}Rye{@marks.closing} {text.replace("Ash", "O'Ash")}"
  words.replace("'", @marks.apostrophe).replace("er ", "er{@spacing.typed}")
}

fn Habit.source(self, source: Source) -> Source {
  Source {
    kind: source.kind,
    authors: @field(source.authors),
    title: @field(source.title),
    short_title: @field(source.short_title),
    found_in: @field(source.found_in),
    editors: @field(source.editors),
    volume: @field(source.volume),
    place: @field(source.place),
    publisher: @field(source.publisher),
    date: @field(source.date),
  }
}

fn letters_and_digits(note: Str) -> List<u8> {
  note.bytes.filter(byte => byte.is_letter() or byte.is_digit())
}

test "how spaces and marks are typed never changes which words a short citation has" (
  kind: Kind,
  drawn: List<(List<Change>, Habit)>,
) {
  cited = drawn.first_items(8)
  plain = short_notes(cited.map(((changes, _)) => Habit {}.source(changed(kind, changes))))
  varied = short_notes(cited.map(((changes, habit)) => habit.source(changed(kind, changes))))
  expect varied.map(note => letters_and_digits(note)) == plain.map(note => letters_and_digits(note))
}
