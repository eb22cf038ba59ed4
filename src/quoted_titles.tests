// How a title is printed in quotation marks.
import ./export
import ./file_format
import ./rtf_reader { read_rtf }
import ./samples { sample_essay }
import ./sources { Kind, Source }
import ./wording { references }

test "double marks in a quoted title print as single ones, with punctuation inside both" {
  article = Source {
    kind: :article,
    authors: "E. P. Thompson",
    title: "“Rough Music”: Le charivari anglais",
    found_in: "Annales",
    volume: "27",
    date: "1972",
    pages: "285–312",
  }

  document = Source { kind: :document, title: `Notes on "Bread"`, date: "1795" }
  paper = sample_essay("[<a290>][<b3>][<a291>][<b>]", [article, document])
  expect export.plain_text(paper).lines()[4..] == [
    "1. E. P. Thompson, “‘Rough Music’: Le charivari anglais,” Annales 27 (1972): 290.",
    "2. “Notes on ‘Bread,’” 1795, 3.",
    "3. Thompson, “‘Rough Music,’” 291.",
    "4. “Notes on ‘Bread.’”",
    "",
    "Bibliography",
    "",
    "“Notes on ‘Bread.’” 1795.",
    "Thompson, E. P. “‘Rough Music’: Le charivari anglais.” Annales 27 (1972): 285–312.",
  ]
}

test "a quoted question gets no full stop, and apostrophes and books' titles print as typed" {
  paper = sample_essay("[<a2>][<b3>][<c4>]", [
    Source { kind: :chapter, title: "“Who Paid?”", found_in: "The “Bread” Wars", date: "1992" },
    Source { kind: :document, title: "The Fault Is the Bakers’", date: "1795" },
    Source { title: "On “Experience”", date: "1991" },
  ])

  expect export.plain_text(paper).lines()[4..] == [
    "1. “‘Who Paid?,’” in The “Bread” Wars (1992), 2.",
    "2. “The Fault Is the Bakers’,” 1795, 3.",
    "3. On “Experience” (1991), 4.",
    "",
    "Bibliography",
    "",
    "“The Fault Is the Bakers’.” 1795.",
    "On “Experience.” 1991.",
    "“‘Who Paid?’” In The “Bread” Wars. 1992.",
  ]
}

test "a short title keeps the whole of a quotation that has a colon" {
  document = Source { kind: :document, title: `"Bread: A Right" Revisited: A Reply` }
  expect references("[<a2>][So.][<a3>]", [document])[2] == "3. “‘Bread: A Right’ Revisited,” 3."
}

test "a straight mark after a dash closes, and one for inches prints as a single mark" {
  paper = sample_essay("[<a3>][<b3>][<a4>][<b4>]", [
    Source { kind: :document, title: `Bread—"Blood"` },
    Source { kind: :document, title: `The 12" Gun: A Study` },
  ])

  expect export.plain_text(paper).lines()[4..8] == [
    "1. “Bread—’Blood,’” 3.",
    "2. “The 12’ Gun: A Study,” 3.",
    "3. “Bread—’Blood,’” 4.",
    "4. “12’ Gun,” 4.",
  ]
}

// The tests below draw titles from pieces whose typed and printed forms are both known.

table Gap        | printed: Str {
  space          | " "
  no_break_space | "\u{a0}"
  parenthesis    | "("
  bracket        | "["
}

table Opening | typed: Str | printed: Str {
  bare        | ""         | ""
  straight    | "\""       | "‘"
  curly       | "“"        | "‘"
  low         | "„"        | "‚"
  reversed    | "\u{201f}" | "‛"
  single      | "‘"        | "‘"
}

table Stop    | printed: Str {
  absent      | ""
  full_stop   | "."
  question    | "?"
  exclamation | "!"
}

table Closing | typed: Str | printed: Str {
  straight    | "\""       | "’"
  curly       | "”"        | "’"
  single      | "’"        | "’"
  apostrophe  | "'"        | "'"
}

type Word { opening: Opening, stop: Stop, closings: List<Closing> }

fn Word.typed(self) -> Text {
  "{@opening.typed}Rye{@stop.printed}{@closings.map(mark => mark.typed).join("")}"
}

fn Word.printed(self) -> Text {
  "{@opening.printed}Rye{@stop.printed}{@closings.map(mark => mark.printed).join("")}"
}

type Title { earlier: List<(Word, Gap)>, last: Word }

fn Title.typed(self) -> Text {
  @earlier.map(((word, gap)) => word.typed() + gap.printed).join("") + @last.typed()
}

// `mark` goes before the double marks that the title ends in, and after any single one.
fn Title.printed(self, mark: Str) -> Text {
  var last = @last, outside = "”"
  while last.closings.last() is some(:straight | :curly) {
    _ = last.closings.pop()
    outside = "’{outside}"
  }

  has_stop = mark == "." and last.stop is not :absent and last.closings.is_empty()
  earlier = @earlier.map(((word, gap)) => word.printed() + gap.printed).join("")
  "“{earlier}{last.printed()}{if has_stop { "" } else { mark }}{outside}"
}

test "wherever a quoted title is printed, it has single marks inside it" (
  title: Title,
  short: Title,
) {
  kind: Kind = each(:article, :chapter, :document)
  source = Source { kind, title: title.typed(), short_title: short.typed() }
  paper = sample_essay("[<a1>][][<a>][][<a>, then <a>. So]", [source])
  notes = [
    "{title.printed(",")} 1.",
    short.printed("."),
    "{short.printed(",")} then {short.printed(".")} So",
  ]

  lines = export.plain_text(paper).lines()
  footnotes = read_rtf(export.rich_text(paper)).footnotes
  for index, note in notes {
    expect lines.has("{index + 1}. {note}") and footnotes.has("[{index + 1}] {note}")
  }

  expect lines.last() == title.printed(".")
}

test "the titles of books and journals print as typed, and all titles are saved so" (title: Title) {
  typed = title.typed()
  paper = sample_essay("[<a>][<b>][<c>]", [
    Source { title: typed, date: "1795" },
    Source { kind: :article, title: typed, found_in: typed, date: "1795" },
    Source { kind: :chapter, title: typed, found_in: typed, date: "1795" },
  ])

  expect export.plain_text(paper).lines()[4..7].all(note => note.ends_with(" {typed} (1795)."))
  expect file_format.decode(file_format.encode(paper)) == paper
}
