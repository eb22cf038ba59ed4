// The finished essay, with its numbered notes and its bibliography.
part proofs/export

import unicode
import ./chicago
import ./essay {
  BodyCell, Essay, Footnote, Note, are_numbers_of, has_words_or_citation, markers_before,
  notes_at_markers, numbered,
}
import ./phrase { Phrase, gist_of }
import ./printer { Printer }
import ./prose { ParagraphStyle, Range }

type Piece = words(Text, is_italic: Bool) | note(number: Int, Phrase)

type Paragraph { style: ParagraphStyle, follows_quotation: Bool, pieces: List<Piece> }

// What both formats print.
type Manuscript { paragraphs: List<Paragraph>, bibliography: List<Phrase> }

// How these pieces read, with each note as its number in brackets.
spec fn marked(pieces: [Piece]) -> [u8] {
  pieces.flat_map(piece => match piece {
    :words(text, _) => text.bytes
    :note(number, _) => "[" + signed_decimal(number) + "]"
  })
}

// The number and the gist of each note in these pieces.
spec fn notes_in(pieces: [Piece]) -> [(Int, [u8])] {
  pieces.flat_map(piece => if piece is :note(number, note) { [(number, note.gist())] } else { [] })
}

// The same, for a list of notes from one index up to another.
spec fn notes_between(notes: [Phrase], from: Int, to: Int) -> [(Int, [u8])] {
  if not 0 <= from < to <= notes.size { return [] }
  notes_between(notes, from, to - 1) + [(to, notes[to - 1].gist())]
}

// The same, as the rules give them, for the first `count` footnotes. An empty one takes no number.
spec fn notes_by_rule(printer: Printer, count: Int) -> [(Int, [u8])] {
  if not 0 < count <= printer.footnotes().size { return [] }
  earlier = notes_by_rule(printer, count - 1)
  if not has_words_or_citation(printer.footnotes()[count - 1].note.cells) { return earlier }
  earlier + [(earlier.size + 1, printer.note_gist(count - 1))]
}

spec fn is_printed(cell: BodyCell) -> Bool {
  if cell is :embedded(note) { has_words_or_citation(note.cells) } else { true }
}

spec fn written(notes: [Frozen<Note>]) -> [Frozen<Note>] {
  notes.filter(note => has_words_or_citation(note.cells))
}

fn printed_body(paper: Essay) -> List<BodyCell> {
  claim result == paper.body.filter(cell => is_printed(cell))
  claim notes_at_markers(result) == written(notes_at_markers(paper.body))

  proof printing_keeps_written_notes(paper.body)
  paper.body.filter(cell => not essay.is_empty_note(cell))
}

// Each is worded for its place in the whole essay, as on the screen. So a repeat after an empty
// note is still a short citation.
fn printed_notes(printer: Printer) -> List<Phrase> {
  claim notes_between(result, 0, result.size) == notes_by_rule(printer, printer.footnotes().size)
  claim result.size == written(printer.footnotes().map(footnote => footnote.note)).size

  var notes = List<Phrase>()
  for index, footnote in printer.footnotes() {
    invariant notes_between(notes, 0, notes.size) == notes_by_rule(printer, index)
    invariant notes_by_rule(printer, index).size == notes.size
    invariant notes.size == written(printer.footnotes()[..index].map(done => done.note)).size

    if not footnote.note.is_empty() { notes.push(printer.note(index)) }
  }

  notes
}

fn pieces_of(
  body: [BodyCell],
  footnotes: [Footnote],
  notes: [Phrase],
  paragraph: Range,
) -> List<Piece> {
  proved require are_numbers_of(body, footnotes), notes.size == footnotes.size
  proved require paragraph.to <= body.size
  claim marked(result) == numbered(body, paragraph.from, paragraph.to)
  claim notes_in(result) == notes_between(
    notes,
    markers_before(body, paragraph.from),
    markers_before(body, paragraph.to),
  )

  var pieces = List<Piece>()
  for at in paragraph.from..paragraph.to {
    invariant marked(pieces) == numbered(body, paragraph.from, at)
    invariant notes_in(pieces)
      == notes_between(notes, markers_before(body, paragraph.from), markers_before(body, at))

    match body[at] {
      :letter(c, is_italic) => add_letter(edit pieces, c, is_italic)
      :line_break(_) => panic("a paragraph stops at its line break")
      :embedded(_) => {
        proof essay.index_counts_markers(body, footnotes, at)
        index = essay.index_of(footnotes, at)
        pieces.push(:note(footnotes[index].number, notes[index]))
      }
    }
  }

  pieces
}

fn add_letter(edit pieces: List<Piece>, c: Char, is_italic: Bool) {
  claim marked(pieces) == marked(old pieces) + "{c}" and notes_in(pieces) == notes_in(old pieces)

  if edit pieces.last() is some(:words(text, was_italic)) and was_italic == is_italic {
    text.push_char(c)
  } else {
    pieces.push(:words("{c}", is_italic))
  }
}

fn Manuscript.new(paper: Essay) -> Manuscript {
  spec printed = printed_body(paper)
  spec ranges = prose.paragraphs(printed)

  // Each paragraph is there, with its style and its markers' numbers.
  claim result.paragraphs.size == ranges.size
  claim every i, range in ranges {
    marked(result.paragraphs[i].pieces) == numbered(printed, range.from, range.to)
      and printed.get(range.to) == :line_break(result.paragraphs[i].style)
  }

  // No note with words or a citation is dropped, or parted from its own marker.
  claim notes_at_markers(printed)
    == written(Printer(paper).footnotes().map(footnote => footnote.note))

  // Every note that isn't empty is there once, in order from 1, in the words that the rules give
  // it.
  claim result.paragraphs.flat_map(done => notes_in(done.pieces))
    == notes_by_rule(Printer(paper), markers_before(paper.body, paper.body.size))

  claim result.bibliography.size == paper.bibliography().size
  claim every i, id in paper.bibliography() {
    result.bibliography[i] == chicago.bibliography_entry(paper.library.get(id))
  }

  body = printed_body(paper)
  footnotes = essay.footnotes(body)
  notes = printed_notes(Printer(paper))
  prove notes.size == footnotes.size
  var paragraphs = List<Paragraph>()
  for index, paragraph in prose.paragraphs(body) {
    invariant paragraphs.flat_map(done => notes_in(done.pieces))
      == notes_between(notes, 0, markers_before(body, prose.end_of(ranges[..index])))

    proof spaces_have_no_markers(body, prose.end_of(ranges[..index]), paragraph.from)
    proof notes_join(
      notes,
      markers_before(body, paragraph.from),
      markers_before(body, paragraph.to),
    )
    paragraphs.push(Paragraph {
      style: essay.style_of(body, paragraph),
      follows_quotation: essay.follows_quotation(body, paragraph),
      pieces: pieces_of(body, footnotes, notes, paragraph),
    })
  }

  proof spaces_have_no_markers(body, prose.end_of(ranges), body.size)
  bibliography = paper.bibliography().map(id => chicago.bibliography_entry(paper.library.get(id)))
  Manuscript { paragraphs, bibliography }
}

// Typing drops control characters, but a file that was edited by hand can have them anywhere.
fn printable(text: Str) -> Text {
  claim gist_of(result) == gist_of(text)
  claim if not text.chars.any(prose.is_control) { result == text }

  var printed = ""
  for c in text.chars {
    invariant gist_of(printed) + gist_of(_rest) == gist_of(text)
    invariant if not text.chars.any(prose.is_control) {
      printed + _rest == text and not _rest.chars.any(prose.is_control)
    }

    printed.push_char(if prose.is_control(c) and c != '\t' { ' ' } else { c })
  }

  printed
}

fn plain_line(pieces: [Piece]) -> Text {
  claim result == marked(pieces)

  var line = ""
  for piece in pieces {
    match piece {
      :words(text, _) => line.add(text)
      :note(number, _) => line.add("[{number}]")
    }
  }

  line
}

fn underlined(line: Str, mark: Str) -> Text {
  claim if gist_of(mark).is_empty() { gist_of(result) == gist_of(line) }

  "{line}\n{mark.repeat(unicode.grapheme_count(line))}\n"
}

fn plain_paragraph(paragraph: Paragraph) -> Text {
  claim gist_of(result) == gist_of(marked(paragraph.pieces))
  claim if paragraph.style is :ordinary { result == printable(plain_line(paragraph.pieces)) + "\n" }

  line = printable(plain_line(paragraph.pieces))
  match paragraph.style {
    :ordinary => "{line}\n"
    :quotation => "    {line}\n"
    :heading => underlined(line, "-")
    :title => underlined(line, "=")
  }
}

// Each note comes just after its number.
spec fn listed(notes: [(Int, [u8])]) -> [u8] {
  notes.flat_map(((number, gist)) => gist_of(signed_decimal(number)) + gist)
}

fn plain_note(number: Int, note: Phrase) -> Text {
  claim gist_of(result) == listed([(number, note.gist())])

  line = "{number}. {printable(note.text())}"
  proof trimming_keeps_gist(line)
  "{line.trim_end()}\n"
}

fn plain_notes(pieces: [Piece]) -> Text {
  claim gist_of(result) == listed(notes_in(pieces))
  claim result.is_empty() == notes_in(pieces).is_empty()

  var lines = ""
  for at, piece in pieces {
    invariant lines.is_empty() == notes_in(pieces[..at]).is_empty()

    if piece is :note(number, note) { lines.add(plain_note(number, note)) }
  }

  lines
}

// Each paragraph, note and entry is one line, and the notes come after the essay.
pub fn plain_text(paper: Essay) -> Text {
  spec body = printed_body(paper)
  spec all_notes = notes_by_rule(Printer(paper), markers_before(paper.body, paper.body.size))

  // But for empty notes, it has the whole essay and then all of its notes. Only a bibliography
  // follows.
  claim gist_of(result)
    == gist_of(numbered(body, 0, body.size))
      + (if all_notes.is_empty() { [] } else { "notes" + listed(all_notes) })
      + (if paper.bibliography().is_empty() {
        []
      } else {
        "bibliography" + Manuscript(paper).bibliography.flat_map(entry => entry.gist())
      })

  manuscript = Manuscript(paper)
  spec ranges = prose.paragraphs(body)
  var blocks = List<Text>(), notes = ""
  for index, paragraph in manuscript.paragraphs {
    invariant gist_of_all(blocks) == gist_of(numbered(body, 0, prose.end_of(ranges[..index])))
    invariant gist_of(notes)
      == listed(manuscript.paragraphs[..index].flat_map(done => notes_in(done.pieces)))
    invariant notes.is_empty()
      == manuscript.paragraphs[..index].flat_map(done => notes_in(done.pieces)).is_empty()

    proof spaces_add_no_gist(body, prose.end_of(ranges[..index]), ranges[index].from)
    proof numbered_joins(body, ranges[index].from, ranges[index].to)
    blocks.push(plain_paragraph(paragraph))
    notes.add(plain_notes(paragraph.pieces))
  }

  proof spaces_add_no_gist(body, prose.end_of(ranges), body.size)
  add_section(edit blocks, "Notes", notes)
  add_section(edit blocks, "Bibliography", plain_entries(manuscript.bibliography))
  prove gist_of("Notes") == "notes" and gist_of("Bibliography") == "bibliography"
  proof joining_keeps_gist(blocks)
  blocks.join("\n")
}

fn plain_entries(entries: [Phrase]) -> Text {
  claim gist_of(result) == entries.flat_map(entry => entry.gist())
  claim result.is_empty() == entries.is_empty()

  var lines = ""
  for entry in entries { lines.add("{printable(entry.text())}\n") }

  lines
}

// There's no heading with nothing under it.
fn add_section(edit blocks: List<Text>, heading: Str, lines: Str) {
  claim gist_of_all(blocks)
    == gist_of_all(old blocks)
      + if lines.is_empty() { [] } else { gist_of(heading) + gist_of(lines) }

  if not lines.is_empty() { blocks.push("{heading}\n\n{lines}") }
}

fn rtf_escaped(text: Str) -> Text {
  var units = List<u16>(), escaped = ""
  units.extend_utf16(printable(text))
  for unit in units {
    match u8.of(unit) {
      some(byte) if byte is '\\' | '{' | '}' => escaped.add("\\{Char(byte)}")
      some(byte) if byte is ' '..='~' => escaped.push_char(Char(byte))
      // RTF takes a signed number, and then a stand-in for readers that lack the character.
      else => escaped.add("\\u{i16.wrap(unit)}?")
    }
  }

  escaped
}

fn rtf_words(text: Str, is_italic: Bool) -> Text {
  if is_italic { `{\i ` + rtf_escaped(text) + `}` } else { rtf_escaped(text) }
}

// Each letter that's typed in a note is a span of its own, so spans are put together first.
fn rtf_phrase(phrase: Phrase) -> Text {
  runs = phrase.spans.chunks_by(span => span.is_italic)
  runs.map(spans => rtf_words(Phrase { spans }.text(), spans[0].is_italic)).join("")
}

// Lengths are in twentieths of a point, so 720 is half an inch. \sl480 is double spacing, and
// \keepn keeps a paragraph on the page of the next.
fn rtf_format(paragraph: Paragraph) -> Str {
  match paragraph.style {
    :ordinary if paragraph.follows_quotation => `\sl480\slmult1`
    :ordinary => `\fi720\sl480\slmult1`
    :quotation => `\li720\sl240\slmult1\sa240`
    :heading => `\ql\keepn\outlinelevel0\sl480\slmult1\b`
    :title => `\qc\keepn\sl480\slmult1\b`
  }
}

const rtf_opening = `{\rtf1\ansi\deff0\uc1{\fonttbl{\f0\froman Times New Roman;}}\ftnbj`
const rtf_page_numbers = `{\header\pard\plain\fs24\qr\chpgn\par}`

// Rich Text Format, for a word processor. It's double-spaced, and the notes are real footnotes,
// which the word processor numbers and sets at the foot of each page.
pub fn rich_text(paper: Essay) -> Text {
  manuscript = Manuscript(paper)
  var lines: List<Text> = [rtf_opening + rtf_page_numbers]
  for paragraph in manuscript.paragraphs {
    pieces = paragraph.pieces
    var line = `\pard\plain\fs24` + rtf_format(paragraph) + " "
    for index, piece in pieces {
      match piece {
        :words(text, is_italic) => line.add(rtf_words(text, is_italic))
        :note(_, note) => {
          // Without a comma, notes 1 and 2 side by side would read as 12.
          if index > 0 and pieces[index - 1] is :note(_, _) { line.add(`{\super ,}`) }
          line.add(
            `{\super\chftn}{\footnote\pard\plain\fs20{\super\chftn} ` + rtf_phrase(note) + `}`
          )
        }
      }
    }

    lines.push(line + `\par`)
  }

  if not manuscript.bibliography.is_empty() {
    lines.push(`\pard\plain\fs24\pagebb\qc\sa240{\b Bibliography}\par`)
  }

  for entry in manuscript.bibliography {
    lines.push(`\pard\plain\fs24\li720\fi-720\sa240 ` + rtf_phrase(entry) + `\par`)
  }

  lines.join("\n") + "}\n"
}
