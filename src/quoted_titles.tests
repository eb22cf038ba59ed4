// Draws titles from pieces whose typed and printed forms are both known.
import ./export
import ./file_format
import ./rtf_reader { read_rtf }
import ./samples { sample_essay }
import ./sources { Kind, Source }

table Gap        | printed: Str {
  space          | " "
  no_break_space | "\u{a0}"
  parenthesis    | "("
  bracket        | "["
}

table Opening | typed: Str | printed: Str {
  bare        | ""         | ""
  straight    | "\""       | "‘"
  curly       | "“"        | "‘"
  low         | "„"        | "‚"
  reversed    | "\u{201f}" | "‛"
  single      | "‘"        | "‘"
}

table Stop    | printed: Str {
  absent      | ""
  full_stop   | "."
  question    | "?"
  exclamation | "!"
}

table Closing | typed: Str | printed: Str {
  straight    | "\""       | "’"
  curly       | "”"        | "’"
  single      | "’"        | "’"
  apostrophe  | "'"        | "'"
}

type Word { opening: Opening, stop: Stop, closings: List<Closing> }

fn Word.typed(self) -> Text {
  "{@opening.typed}Rye{@stop.printed}{@closings.map(mark => mark.typed).join("")}"
}

fn Word.printed(self) -> Text {
  "{@opening.printed}Rye{@stop.printed}{@closings.map(mark => mark.printed).join("")}"
}

type Title { earlier: List<(Word, Gap)>, last: Word }

fn Title.typed(self) -> Text {
  @earlier.map(((word, gap)) => word.typed() + gap.printed).join("") + @last.typed()
}

// `mark` goes before the double marks that the title ends in, and after any single one.
fn Title.printed(self, mark: Str) -> Text {
  var last = @last, outside = "”"
  while last.closings.last() is some(:straight | :curly) {
    _ = last.closings.pop()
    outside = "’{outside}"
  }

  has_stop = mark == "." and last.stop is not :absent and last.closings.is_empty()
  earlier = @earlier.map(((word, gap)) => word.printed() + gap.printed).join("")
  "“{earlier}{last.printed()}{if has_stop { "" } else { mark }}{outside}"
}

test "wherever a quoted title is printed, it has single marks inside it" (
  title: Title,
  short: Title,
) {
  kind: Kind = each(:article, :chapter, :document)
  source = Source { kind, title: title.typed(), short_title: short.typed() }
  paper = sample_essay("[<a1>][][<a>][][<a>, then <a>. So]", [source])
  notes = [
    "{title.printed(",")} 1.",
    short.printed("."),
    "{short.printed(",")} then {short.printed(".")} So",
  ]

  lines = export.plain_text(paper).lines()
  footnotes = read_rtf(export.rich_text(paper)).footnotes
  for index, note in notes {
    expect lines.has("{index + 1}. {note}") and footnotes.has("[{index + 1}] {note}")
  }

  expect lines.last() == title.printed(".")
}

test "the titles of books and journals print as typed, and all titles are saved so" (title: Title) {
  typed = title.typed()
  paper = sample_essay("[<a>][<b>][<c>]", [
    Source { title: typed, date: "1795" },
    Source { kind: :article, title: typed, found_in: typed, date: "1795" },
    Source { kind: :chapter, title: typed, found_in: typed, date: "1795" },
  ])

  expect export.plain_text(paper).lines()[4..7].all(note => note.ends_with(" {typed} (1795)."))
  expect file_format.decode(file_format.encode(paper)) == paper
}

test "a straight mark after a dash closes, and one for inches prints as a single mark" {
  paper = sample_essay("[<a3>][<b3>][<a4>][<b4>]", [
    Source { kind: :document, title: `Bread—"Blood"` },
    Source { kind: :document, title: `The 12" Gun: A Study` },
  ])

  expect export.plain_text(paper).lines()[4..8] == [
    "1. “Bread—’Blood,’” 3.",
    "2. “The 12’ Gun: A Study,” 3.",
    "3. “Bread—’Blood,’” 4.",
    "4. “12’ Gun,” 4.",
  ]
}
