// The finished essay, with its numbered notes and its bibliography.
part proofs/export

import ./chicago
import ./essay { BodyCell, Essay, are_numbers_of, markers_before, numbered }
import ./phrase { Phrase }
import ./printer { Printer }
import ./prose { Range }

type Piece = words(Text) | note(number: Int, Phrase)

// What both formats print.
type Manuscript { paragraphs: List<List<Piece>>, bibliography: List<Phrase> }

// How these pieces read, with each note as its number in brackets.
spec fn marked(pieces: [Piece]) -> [u8] {
  pieces.flat_map(piece => match piece {
    :words(text) => text.bytes
    :note(number, _) => "[" + signed_decimal(number) + "]"
  })
}

// The number and the gist of each note in these pieces.
spec fn notes_in(pieces: [Piece]) -> [(Int, [u8])] {
  pieces.flat_map(piece => if piece is :note(number, note) { [(number, note.gist())] } else { [] })
}

// The same, as the rules give them, for the footnotes from one index up to another.
spec fn notes_by_rule(printer: Printer, from: Int, to: Int) -> [(Int, [u8])] {
  if not 0 <= from < to <= printer.footnotes().size { return [] }
  notes_by_rule(printer, from, to - 1) + [(to, printer.note_gist(to - 1))]
}

fn pieces_of(body: [BodyCell], printer: Printer, paragraph: Range) -> List<Piece> {
  proved require are_numbers_of(body, printer.footnotes()), paragraph.to <= body.size
  claim marked(result) == numbered(body, paragraph.from, paragraph.to)
  claim notes_in(result) == notes_by_rule(
    printer,
    markers_before(body, paragraph.from),
    markers_before(body, paragraph.to),
  )

  var pieces = List<Piece>()
  for at in paragraph.from..paragraph.to {
    invariant marked(pieces) == numbered(body, paragraph.from, at)
    invariant notes_in(pieces)
      == notes_by_rule(printer, markers_before(body, paragraph.from), markers_before(body, at))

    match body[at] {
      :letter(c) => add_letter(edit pieces, c)
      :embedded(_) => {
        proof essay.index_counts_markers(body, printer.footnotes(), at)
        index = essay.index_of(printer.footnotes(), at)
        pieces.push(:note(printer.footnotes()[index].number, printer.note(index)))
      }
    }
  }

  pieces
}

fn add_letter(edit pieces: List<Piece>, c: Char) {
  claim marked(pieces) == marked(old pieces) + "{c}" and notes_in(pieces) == notes_in(old pieces)

  if edit pieces.last() is some(:words(text)) {
    text.push_char(c)
  } else {
    pieces.push(:words("{c}"))
  }
}

fn Manuscript.new(paper: Essay) -> Manuscript {
  spec body = paper.body.value
  spec ranges = prose.paragraphs(body)

  // Each paragraph is there, with its markers' numbers.
  claim result.paragraphs.size == ranges.size
  claim every i, range in ranges {
    marked(result.paragraphs[i]) == numbered(body, range.from, range.to)
  }

  // Every note is there once, in order from 1, in the words that the rules give it.
  claim result.paragraphs.flat_map(pieces => notes_in(pieces))
    == notes_by_rule(Printer(paper), 0, markers_before(body, body.size))

  claim result.bibliography.size == paper.bibliography().size
  claim every i, id in paper.bibliography() {
    result.bibliography[i] == chicago.bibliography_entry(paper.library.get(id))
  }

  printer = Printer(paper)
  var paragraphs = List<List<Piece>>()
  for index, paragraph in prose.paragraphs(paper.body) {
    invariant paragraphs.size == index
    invariant every i in 0..index {
      marked(paragraphs[i]) == numbered(body, ranges[i].from, ranges[i].to)
    }

    invariant paragraphs.flat_map(pieces => notes_in(pieces))
      == notes_by_rule(printer, 0, markers_before(body, prose.end_of(ranges[..index])))

    proof spaces_have_no_markers(body, prose.end_of(ranges[..index]), paragraph.from)
    proof notes_join(
      printer,
      markers_before(body, paragraph.from),
      markers_before(body, paragraph.to),
    )
    paragraphs.push(pieces_of(paper.body, printer, paragraph))
  }

  proof spaces_have_no_markers(body, prose.end_of(ranges), body.size)
  bibliography = paper.bibliography().map(id => chicago.bibliography_entry(paper.library.get(id)))
  Manuscript { paragraphs, bibliography }
}

// Each paragraph, note and entry is one line, and the notes come after the essay.
pub fn plain_text(paper: Essay) -> Text {
  manuscript = Manuscript(paper)
  var blocks = List<Text>(), notes = ""
  for pieces in manuscript.paragraphs {
    var line = ""
    for piece in pieces {
      match piece {
        :words(text) => line.add(text)
        :note(number, note) => {
          line.add("[{number}]")
          notes.add("{"{number}. {note.text()}".trim_end()}\n")
        }
      }
    }

    blocks.push("{line}\n")
  }

  if not notes.is_empty() { blocks.push("Notes\n\n{notes}") }
  entries = manuscript.bibliography.map(entry => "{entry.text()}\n").join("")
  if not entries.is_empty() { blocks.push("Bibliography\n\n{entries}") }
  blocks.join("\n")
}

fn rtf_escaped(text: Str) -> Text {
  var units = List<u16>(), escaped = ""
  units.extend_utf16(text)
  for unit in units {
    match u8.of(unit) {
      some(byte) if byte is '\\' | '{' | '}' => escaped.add("\\{Char(byte)}")
      some(byte) if byte is ' '..='~' => escaped.push_char(Char(byte))
      // RTF takes a signed number, and then a stand-in for readers that lack the character.
      else => escaped.add("\\u{i16.wrap(unit)}?")
    }
  }

  escaped
}

fn rtf_phrase(phrase: Phrase) -> Text {
  var text = ""
  for span in phrase.spans {
    escaped = rtf_escaped(span.text)
    text.add(if span.is_italic { `{\i ` + escaped + `}` } else { escaped })
  }

  text
}

// Rich Text Format, for a word processor. It's double-spaced, and the notes are real footnotes,
// which the word processor numbers and sets at the foot of each page.
pub fn rich_text(paper: Essay) -> Text {
  manuscript = Manuscript(paper)
  var lines: List<Text> = [`{\rtf1\ansi\deff0\uc1{\fonttbl{\f0\froman Times New Roman;}}\ftnbj`]
  for pieces in manuscript.paragraphs {
    var line = `\pard\plain\fs24\fi720\sl480\slmult1 ` + ""
    for index, piece in pieces {
      match piece {
        :words(text) => line.add(rtf_escaped(text))
        :note(_, note) => {
          // Without a comma, notes 1 and 2 side by side would read as 12.
          if index > 0 and pieces[index - 1] is :note(_, _) { line.add(`{\super ,}`) }
          line.add(
            `{\super\chftn}{\footnote\pard\plain\fs20{\super\chftn} ` + rtf_phrase(note) + `}`
          )
        }
      }
    }

    lines.push(line + `\par`)
  }

  if not manuscript.bibliography.is_empty() {
    lines.push(`\pard\plain\fs24\pagebb\qc\sa240{\b Bibliography}\par`)
  }

  for entry in manuscript.bibliography {
    lines.push(`\pard\plain\fs24\li720\fi-720\sa240 ` + rtf_phrase(entry) + `\par`)
  }

  lines.join("\n") + "}\n"
}
