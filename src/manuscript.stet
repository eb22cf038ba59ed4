// Gathers an essay's paragraphs, notes and bibliography for an export, leaving out empty notes.
part of export

import ./chicago
import ./essay {
  BodyCell, Essay, Footnote, Note, are_numbers_of, has_words_or_citation, markers_before,
  notes_at_markers, numbered,
}
import ./printer { Printer }

type Piece = words(Text, is_italic: Bool) | note(number: Int, Phrase)

type Paragraph { style: ParagraphStyle, follows_quotation: Bool, pieces: List<Piece> }

// What both formats print.
type Manuscript { paragraphs: List<Paragraph>, bibliography: List<Phrase> }

// How these pieces read, with each note as its number in brackets.
spec fn marked(pieces: [Piece]) -> [u8] {
  pieces.flat_map(piece => match piece {
    :words(text, _) => text.bytes
    :note(number, _) => "[" + signed_decimal(number) + "]"
  })
}

// The number and the gist of each note in these pieces.
spec fn notes_in(pieces: [Piece]) -> [(Int, [u8])] {
  pieces.flat_map(piece => if piece is :note(number, note) { [(number, note.gist())] } else { [] })
}

// The same, for a list of notes from one index up to another.
spec fn notes_between(notes: [Phrase], from: Int, to: Int) -> [(Int, [u8])] {
  if not 0 <= from < to <= notes.size { return [] }
  notes_between(notes, from, to - 1) + [(to, notes[to - 1].gist())]
}

// The same, as the rules give them, for the first `count` footnotes. An empty one takes no number.
spec fn notes_by_rule(printer: Printer, count: Int) -> [(Int, [u8])] {
  if not 0 < count <= printer.footnotes().size { return [] }
  earlier = notes_by_rule(printer, count - 1)
  if not has_words_or_citation(printer.footnotes()[count - 1].note.cells) { return earlier }
  earlier + [(earlier.size + 1, printer.note_gist(count - 1))]
}

spec fn holds_no_empty_note(cell: BodyCell) -> Bool {
  if cell is :embedded(note) { has_words_or_citation(note.cells) } else { true }
}

spec fn nonempty(notes: [Frozen<Note>]) -> [Frozen<Note>] {
  notes.filter(note => has_words_or_citation(note.cells))
}

fn without_empty_notes(paper: Essay) -> List<BodyCell> {
  claim result == paper.body.filter(cell => holds_no_empty_note(cell))
  claim notes_at_markers(result) == nonempty(notes_at_markers(paper.body))

  proof nonempty_notes_remain(paper.body)
  paper.body.filter(cell => not essay.is_empty_note(cell))
}

// Each is worded for its place in the whole essay, as on the screen. So a repeat after an empty
// note is still a short citation.
fn word_nonempty_notes(printer: Printer) -> List<Phrase> {
  claim notes_between(result, 0, result.size) == notes_by_rule(printer, printer.footnotes().size)
  claim result.size == nonempty(printer.footnotes().map(footnote => footnote.note)).size

  var notes = List<Phrase>()
  for index, footnote in printer.footnotes() {
    invariant notes_between(notes, 0, notes.size) == notes_by_rule(printer, index)
    invariant notes_by_rule(printer, index).size == notes.size
    invariant notes.size == nonempty(printer.footnotes()[..index].map(done => done.note)).size

    if not footnote.note.is_empty() { notes.push(printer.note(index)) }
  }

  notes
}

fn pieces_of(
  body: [BodyCell],
  footnotes: [Footnote],
  notes: [Phrase],
  paragraph: Range,
) -> List<Piece> {
  proved require are_numbers_of(body, footnotes), notes.size == footnotes.size
  proved require paragraph.to <= body.size
  claim marked(result) == numbered(body, paragraph.from, paragraph.to)
  claim notes_in(result) == notes_between(
    notes,
    markers_before(body, paragraph.from),
    markers_before(body, paragraph.to),
  )

  var pieces = List<Piece>()
  for at in paragraph.from..paragraph.to {
    invariant marked(pieces) == numbered(body, paragraph.from, at)
    invariant notes_in(pieces)
      == notes_between(notes, markers_before(body, paragraph.from), markers_before(body, at))

    match body[at] {
      :letter(c, is_italic) => add_letter(edit pieces, c, is_italic)
      :line_break(_) => panic("a paragraph stops at its line break")
      :embedded(_) => {
        proof essay.index_counts_markers(body, footnotes, at)
        index = essay.index_of(footnotes, at)
        pieces.push(:note(footnotes[index].number, notes[index]))
      }
    }
  }

  pieces
}

fn add_letter(edit pieces: List<Piece>, c: Char, is_italic: Bool) {
  claim marked(pieces) == marked(old pieces) + "{c}" and notes_in(pieces) == notes_in(old pieces)

  if edit pieces.last() is some(:words(text, was_italic)) and was_italic == is_italic {
    text.push_char(c)
  } else {
    pieces.push(:words("{c}", is_italic))
  }
}

fn Manuscript.new(paper: Essay) -> Manuscript {
  spec remaining = without_empty_notes(paper)
  spec ranges = prose.paragraphs(remaining)

  // Each paragraph is there, with its style and its markers' numbers.
  claim result.paragraphs.size == ranges.size
  claim every i, range in ranges {
    marked(result.paragraphs[i].pieces) == numbered(remaining, range.from, range.to)
      and remaining.get(range.to) == :line_break(result.paragraphs[i].style)
  }

  // No note with words or a citation is dropped, or parted from its own marker.
  claim notes_at_markers(remaining)
    == nonempty(Printer(paper).footnotes().map(footnote => footnote.note))

  // Every note that isn't empty is there once, in order from 1, in the words that the rules give
  // it.
  claim result.paragraphs.flat_map(done => notes_in(done.pieces))
    == notes_by_rule(Printer(paper), markers_before(paper.body, paper.body.size))

  claim result.bibliography.size == paper.bibliography().size
  claim every i, id in paper.bibliography() {
    result.bibliography[i] == chicago.bibliography_entry(paper.library.get(id))
  }

  body = without_empty_notes(paper)
  footnotes = essay.footnotes(body)
  notes = word_nonempty_notes(Printer(paper))
  prove notes.size == footnotes.size
  var paragraphs = List<Paragraph>()
  for index, paragraph in prose.paragraphs(body) {
    invariant paragraphs.flat_map(done => notes_in(done.pieces))
      == notes_between(notes, 0, markers_before(body, prose.end_of(ranges[..index])))

    proof spaces_have_no_markers(body, prose.end_of(ranges[..index]), paragraph.from)
    proof notes_join(
      notes,
      markers_before(body, paragraph.from),
      markers_before(body, paragraph.to),
    )
    paragraphs.push(Paragraph {
      style: essay.style_of(body, paragraph),
      follows_quotation: essay.follows_quotation(body, paragraph),
      pieces: pieces_of(body, footnotes, notes, paragraph),
    })
  }

  proof spaces_have_no_markers(body, prose.end_of(ranges), body.size)
  bibliography = paper.bibliography().map(id => chicago.bibliography_entry(paper.library.get(id)))
  Manuscript { paragraphs, bibliography }
}
