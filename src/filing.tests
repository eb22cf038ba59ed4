// Adds the sources backwards, and expects them to file in the order that they're given.
fn expect_filed(in_order: [Source]) {
  var library = Library.new()
  ids = in_order.reversed().map(source => library.add(source))
  expect library.in_filing_order(ids) == ids.reversed()
}

test "sources file by surname and then title, whatever their accents and articles" {
  in_order = [
    Source { title: "The Anglo-Saxon Chronicle" },
    Source { authors: "Élie Évans", title: "Z" },
    Source { authors: "Ford, Zoe", title: "The Mill" },
    Source { authors: "Zoe Ford", title: "Rivers" },
    Source { authors: "Zoe Ford; Al Able", title: "Bridges" },
    Source { authors: "Al Fordham", title: "A" },
    Source { authors: "Jan Łaski", title: "A" },
    Source { authors: "Ann Low", title: "A" },
  ]
  expect_filed(in_order)
}

test "letters that Unicode doesn't take apart file and are found as plain ones" {
  expect filing_form("Ælfric Œuvre Møller Łaski Đilas") == "aelfric oeuvre moller laski dilas"
}

test "an ayn, a dotless i, a thorn or a leading mark doesn't send a source out of its place" {
  in_order = [
    Source { authors: "Ihsan ʿAbbas", title: "A" },
    Source { authors: "Ayhan Işık", title: "A" },
    Source { authors: "Al Isiv", title: "A" },
    Source { title: "“The Mill” Revisited" },
    Source { title: "… Nor Iron Bars" },
    Source { authors: "Sturla Þórðarson", title: "A" },
    Source { authors: "Al Young", title: "A" },
  ]
  expect_filed(in_order)
  expect in_order[1].matches("isik") and in_order[5].matches("thordarson")
}

test "numbers file as text, and initials by their spacing" {
  in_order = [
    Source { title: "Capital: Volume 10" },
    Source { title: "Capital: Volume 2" },
    Source { authors: "E. P. Thompson", title: "T" },
    Source { authors: "Edward Thompson", title: "T" },
    Source { authors: "E.P. Thompson", title: "T" },
  ]
  expect_filed(in_order)
}

test "a search takes words in any order" {
  source = Source { authors: "Élie Halévy", title: "England in 1815" }
  expect source.matches(each("", "1815 halevy", "ENG")) and not source.matches("halevy france")
}

test "a search finds a source by its editor" {
  source = Source { authors: "Edmund Burke", editors: "J. G. A. Pocock", title: "Reflections" }
  expect source.matches("pocock")
}

// An English letter, and other ways that it's written, which an index treats alike.
table Letter | plain: Str | written: Str {
  a          | "a"        | "A á ʿa aʾ Ā"
  d          | "d"        | "đ ð Ð ḍ"
  e          | "e"        | "É ə ʼe e’"
  h          | "h"        | "ħ Ḥ"
  i          | "i"        | "ı İ ʻi"
  l          | "l"        | "Ł l·"
  ss         | "ss"       | "ß şš"
  th         | "th"       | "þ Þ"
  z          | "z"        | "ż Ž"
}

table Opening | typed: Str {
  bare        | ""
  article     | "The "
  quote       | "“"
  quoted_the  | "“The "
  ellipsis    | "… "
}

type Word = List<(Letter, u8)> where 1 <= it.size <= 3

fn plain(word: Word) -> Text { word.map(((letter, _)) => letter.plain).join("") }

fn written(word: Word) -> Text {
  word
    .map(((letter, choice)) => {
      ways = letter.written.words().list()
      copy ways[Int(choice) % ways.size]
    })
    .join("")
}

test "names and titles file and are found as if they were in plain letters" (
  drawn: List<(Word, Opening?)>,
) {
  var library = Library.new(), ids = List<SourceId>()
  for (word, opening) in drawn {
    source = if opening is some(start) {
      Source { title: "{start.typed}{written(word)}" }
    } else {
      Source { authors: written(word), title: "T" }
    }

    expect source.matches(plain(word))
    ids.push(library.add(source))
  }

  expect library.in_filing_order(ids).map(id => plain(drawn[Int(id)].0))
    == drawn.map(((word, _)) => plain(word)).sorted()
}
