// An essay and its notes. A note is stored inside its marker and has no number of its own, so
// whatever moves a marker moves its note, and the numbers are worked out from where they stand.
import ./prose { Cell, ParagraphStyle, Range }
import ./sources { Library, SourceId }

pub data Citation { source: SourceId, pages: Text = "" }

pub type NoteCell = Cell<Citation>
pub data Note { cells: List<NoteCell> = [] }

pub spec fn has_words_or_citation(cells: [NoteCell]) -> Bool {
  any cell in cells {
    cell is :embedded(_) or (cell is :letter(c, _) and not c.is_space())
  }
}

pub fn Note.is_empty(self) -> Bool {
  claim result == not has_words_or_citation(@cells)

  prose.is_blank(@cells)
}

pub type BodyCell = Cell<Frozen<Note>>

// Every paragraph of the body ends in a line break, even the last. The body is frozen because the
// whole state is copied at each key.
pub data Essay { body: Frozen<List<BodyCell>>, library: Library }
  where body.last() is some(:line_break(_))

pub fn Essay.new() -> Essay {
  Essay { body: Frozen.of([:line_break(:ordinary)]), library: Library.new() }
}

// The cursor can't pass the last line break, so that's never selected or erased.
pub fn Essay.reachable(self) -> [BodyCell] { @body[..@body.size - 1] }

pub fn style_of(body: [BodyCell], paragraph: Range) -> ParagraphStyle {
  :line_break(style) = body[paragraph.to] else panic("every paragraph ends in a line break")
  style
}

pub fn style_at(body: [BodyCell], at: Size) -> ParagraphStyle {
  style_of(body, prose.paragraph_at(body, at))
}

// An ordinary paragraph isn't indented after a quotation. Blank paragraphs don't count.
pub fn follows_quotation(body: [BodyCell], paragraph: Range) -> Bool {
  body[..paragraph.from].find_last_where(cell => not prose.is_space(cell)) is some(above)
    and style_at(body, above) is :quotation
}

pub fn is_marker(cell: BodyCell) -> Bool { cell is :embedded(_) }

pub fn is_empty_note(cell: BodyCell) -> Bool { cell is :embedded(note) and note.is_empty() }

pub fn Essay.empty_note_count(self) -> Int {
  claim result
    == @body.count(cell => cell is :embedded(note) and not has_words_or_citation(note.cells))

  @body.count(is_empty_note)
}

pub fn citations(cells: [NoteCell]) -> List<Citation> {
  claim every cell in cells {
    if cell is :embedded(citation) { result.has(citation) }
  }

  claim every citation in result { cells.has(:embedded(citation)) }

  cells.filter_map(cell => if cell is :embedded(citation) { citation } else { none })
}

// `at` is the position of the note's marker in the body.
pub data Footnote { number: Int, at: Size, note: Frozen<Note> }

pub spec fn markers_before(body: [BodyCell], at: Int) -> Int {
  body[..at.clamp(0, body.size)].count(cell => cell is :embedded(_))
}

// The note that each marker holds.
pub spec fn notes_at_markers(body: [BodyCell]) -> [Frozen<Note>] {
  body.flat_map(cell => if cell is :embedded(note) { [note] } else { [] })
}

// How part of the essay reads, with each marker as its place in reading order, in brackets.
pub spec fn numbered(body: [BodyCell], from: Int, to: Int) -> [u8] {
  if not 0 <= from < to <= body.size { return [] }
  numbered(body, from, to - 1) + match body[to - 1] {
    :letter(c, _) => "{c}"
    :line_break(_) => "\n"
    :embedded(_) => "[" + signed_decimal(markers_before(body, to)) + "]"
  }
}

// Whether a search of these footnotes by position finds each marker's number.
pub spec fn are_numbers_of(body: [BodyCell], found: [Footnote]) -> Bool {
  found.size == markers_before(body, body.size) and every i, footnote in found {
    footnote.number == i + 1
      and footnote.at < body.size
      and body[footnote.at] is :embedded(_)
      and markers_before(body, footnote.at) == i
  }
}

// Returns the index of the first footnote whose marker is at this position or after it.
pub fn index_of(found: [Footnote], at: Size) -> Size {
  found.partition_point(footnote => footnote.at < at)
}

pub proof fn index_counts_markers(body: [BodyCell], found: [Footnote], at: Size) {
  require are_numbers_of(body, found), at <= body.size
  claim index_of(found, at) == markers_before(body, at)
}

pub fn footnotes(body: [BodyCell]) -> List<Footnote> {
  // Every marker has a footnote, which holds that marker's own note.
  claim result.size == body.count(cell => cell is :embedded(_))
  claim every footnote in result {
    footnote.at < body.size and body[footnote.at] == :embedded(footnote.note)
  }

  claim result.map(footnote => footnote.note) == notes_at_markers(body)

  // They run from one upward in reading order, with no gaps.
  claim every i in 0..result.size { result[i].number == i + 1 }
  claim every i in 1..result.size { result[i - 1].at < result[i].at }
  claim are_numbers_of(body, result)

  var found = List<Footnote>()
  for at, cell in body {
    if cell is :embedded(note) { found.push(Footnote { number: found.size + 1, at, note }) }
  }

  found
}

pub spec fn cites(cells: [NoteCell], id: SourceId) -> Bool {
  any cell in cells { cell is :embedded(citation) and citation.source == id }
}

fn add_sources(edit cited: Set<SourceId>, cells: [NoteCell]) {
  claim every id: SourceId { cited.has(id) == ((old cited).has(id) or cites(cells, id)) }

  for cell in cells {
    if cell is :embedded(citation) { cited.add(citation.source) }
  }
}

pub fn cited_sources(body: [BodyCell]) -> Set<SourceId> {
  claim every id: SourceId { result.has(id) == is_cited(body, id) }

  var cited = Set<SourceId>()
  for cell in body {
    if cell is :embedded(note) { add_sources(edit cited, note.cells) }
  }

  cited
}

pub spec fn is_cited(body: [BodyCell], id: SourceId) -> Bool {
  any cell in body { cell is :embedded(note) and cites(note.cells, id) }
}

pub fn Essay.bibliography(self) -> List<SourceId> {
  // It has each source that some note cites, once, and no other.
  claim every id: SourceId { result.has(id) == is_cited(@body, id) }
  claim every id in result { result.count_of(id) == 1 }

  @library.in_filing_order(cited_sources(@body).keys())
}

pub fn Essay.listed_sources(self) -> List<SourceId> { @library.listed(cited_sources(@body)) }
