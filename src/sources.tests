test "a title is shortened by itself, unless the student says how" {
  expect Source { title: "The Age of Capital: 1848–1875" }.shortened_title() == "Age of Capital"
  expect Source { title: "Theory" }.shortened_title() == "Theory"
  expect Source { title: "A" }.shortened_title() == "A"
  expect Source { title: "The Age", short_title: "The A." }.shortened_title() == "The A."
}

test "a title isn't shortened at a colon between a pair of double marks" {
  (open, close) = each(("\"", "\""), ("“", "”"), ("„", "“"), ("\u{201f}", "”"), ("“", "\""))
  inside = each("Bread: A Right", "Bread: Rye: Why?", `The "Rye": A Right`, "On „Rye: Oats“", "A: ")
  main_title = "{each("", "On ", "Riot—", `"Oats" and `)}{open}{inside}{close}{each("", " Again")}"
  title = main_title + each("", " : A Reply", ` : A "Reply: Two"`)
  expect Kind.all.all(kind => Source { kind, title }.shortened_title() == main_title)
}

test "a title is still shortened at a colon that no pair of double marks is around" {
  for (title, short) in [
    (`"Bread": A "Right"`, `"Bread"`),
    ("„Brot“: Ein „Recht“", "„Brot“"),
    (`"Bread: A Right`, `"Bread`),
    (`"Bread: A "Right"`, `"Bread`),
    (`Bread: A Right"`, "Bread"),
    (`12" Loaves: 7" Rolls`, `12" Loaves`),
    ("«Pain: Un droit»", "«Pain"),
    ("‘Bread: A Right’", "‘Bread"),
  ] {
    expect Source { title }.shortened_title() == short
  }
}

test "sources file by surname and then title, whatever their accents and articles" {
  in_order = [
    Source { title: "The Anglo-Saxon Chronicle" },
    Source { authors: "Élie Évans", title: "Z" },
    Source { authors: "Ford, Zoe", title: "The Mill" },
    Source { authors: "Zoe Ford", title: "Rivers" },
    Source { authors: "Zoe Ford; Al Able", title: "Bridges" },
    Source { authors: "Al Fordham", title: "A" },
    Source { authors: "Jan Łaski", title: "A" },
    Source { authors: "Ann Low", title: "A" },
  ]
  var library = Library.new()
  ids = in_order.reversed().map(source => library.add(source))
  expect library.in_filing_order(ids) == ids.reversed()
}

test "letters that Unicode doesn't take apart file and are found as plain ones" {
  expect filing_form("Ælfric Œuvre Møller Łaski Đilas") == "aelfric oeuvre moller laski dilas"
}

test "an ayn, a dotless i, a thorn or a leading mark doesn't send a source out of its place" {
  in_order = [
    Source { authors: "Ihsan ʿAbbas", title: "A" },
    Source { authors: "Ayhan Işık", title: "A" },
    Source { authors: "Al Isiv", title: "A" },
    Source { title: "“The Mill” Revisited" },
    Source { title: "… Nor Iron Bars" },
    Source { authors: "Sturla Þórðarson", title: "A" },
    Source { authors: "Al Young", title: "A" },
  ]
  var library = Library.new()
  ids = in_order.reversed().map(source => library.add(source))
  expect library.in_filing_order(ids) == ids.reversed()
  expect in_order[1].matches("isik") and in_order[5].matches("thordarson")
}

test "a search takes words in any order" {
  source = Source { authors: "Élie Halévy", title: "England in 1815" }
  expect source.matches(each("", "1815 halevy", "ENG")) and not source.matches("halevy france")
}

test "a search finds a source by its editor" {
  source = Source { authors: "Edmund Burke", editors: "J. G. A. Pocock", title: "Reflections" }
  expect source.matches("pocock")
}

test "a removed source is listed again if a citation of it comes back" {
  var library = Library.new()
  kept = library.add(Source { title: "Kept" })
  removed = library.add(Source { title: "Removed" })
  library.remove(removed)
  expect library.listed(Set()) == [kept]
  expect library.listed(Set.of([removed])) == [kept, removed]
}

// An English letter, and other ways that it's written, which an index treats alike.
table Letter | plain: Str | written: Str {
  a          | "a"        | "A á ʿa aʾ Ā"
  d          | "d"        | "đ ð Ð ḍ"
  e          | "e"        | "É ə ʼe e’"
  h          | "h"        | "ħ Ḥ"
  i          | "i"        | "ı İ ʻi"
  l          | "l"        | "Ł l·"
  ss         | "ss"       | "ß şš"
  th         | "th"       | "þ Þ"
  z          | "z"        | "ż Ž"
}

table Opening | typed: Str {
  bare        | ""
  article     | "The "
  quote       | "“"
  quoted_the  | "“The "
  ellipsis    | "… "
}

type Word = List<(Letter, u8)> where 1 <= it.size <= 3

fn plain(word: Word) -> Text { word.map(((letter, _)) => letter.plain).join("") }

fn written(word: Word) -> Text {
  word
    .map(((letter, choice)) => {
      ways = letter.written.words().list()
      copy ways[Int(choice) % ways.size]
    })
    .join("")
}

test "names and titles file and are found as if they were in plain letters" (
  drawn: List<(Word, Opening?)>,
) {
  var library = Library.new(), ids = List<SourceId>()
  for (word, opening) in drawn {
    source = if opening is some(start) {
      Source { title: "{start.typed}{written(word)}" }
    } else {
      Source { authors: written(word), title: "T" }
    }

    expect source.matches(plain(word))
    ids.push(library.add(source))
  }

  expect library.in_filing_order(ids).map(id => plain(drawn[Int(id)].0))
    == drawn.map(((word, _)) => plain(word)).sorted()
}

test "numbers file as text, and initials by their spacing" {
  in_order = [
    Source { title: "Capital: Volume 10" },
    Source { title: "Capital: Volume 2" },
    Source { authors: "E. P. Thompson", title: "T" },
    Source { authors: "Edward Thompson", title: "T" },
    Source { authors: "E.P. Thompson", title: "T" },
  ]
  var library = Library.new()
  ids = in_order.reversed().map(source => library.add(source))
  expect library.in_filing_order(ids) == ids.reversed()
}

test "a first An is dropped even if it isn't an article" {
  expect Source { title: "An Lushan and the Tang" }.shortened_title() == "Lushan and the Tang"
}
