// Wraps prose into rows, and maps between the cursor's position and its place on the screen.
import unicode
import extra/tui
import ./essay { BodyCell, Footnote }
import ./phrase { Phrase }
import ./prose { ParagraphStyle, Range }

// A grapheme on the screen, which stands for the cell at `at`. A marker or a citation takes
// several, and all but the first of those are continuations.
pub data Glyph { text: Text, width: Size, at: Size, is_italic: Bool, is_continuation: Bool }

pub data Row { indent: Size, glyphs: List<Glyph>, style: ParagraphStyle = :ordinary }

const paragraph_indent = 4

// This is deeper, so that a quotation of one row doesn't look like an ordinary paragraph.
const quotation_indent = 8

spec fn text_of(glyphs: [Glyph]) -> [u8] { glyphs.flat_map(glyph => glyph.text.bytes) }

// All that these rows show, without their indents.
pub spec fn shown(rows: [Row]) -> [u8] { rows.flat_map(row => text_of(row.glyphs)) }

// Adds a space for the cursor to rest on at `end`, the position after the last cell.
fn glyphs_of(phrase: Phrase, end: Size) -> List<Glyph> {
  claim text_of(result) == phrase.bytes() + " "

  var glyphs = List<Glyph>(), offset = 0, span_end = 0, spans_begun = 0
  text = phrase.text()
  var graphemes = unicode.graphemes(text)
  while not graphemes.rest.is_empty() {
    invariant text_of(glyphs) + graphemes.rest == text

    grapheme = graphemes.next() else panic("text that's left has a grapheme")
    while span_end <= offset {
      span_end += phrase.spans[spans_begun].text.size
      spans_begun += 1
    }

    span = phrase.spans[spans_begun - 1]
    glyphs.push(Glyph {
      text: grapheme,
      width: tui.display_width(grapheme),
      at: span.at,
      is_italic: span.is_italic,
      is_continuation: glyphs.last()?.at == span.at,
    })

    offset += grapheme.size
  }

  glyphs.push(Glyph { text: " ", width: 1, at: end, is_italic: false, is_continuation: false })
  glyphs
}

// Scripts with wide characters have no spaces between their words.
fn can_end_row(glyph: Glyph) -> Bool { glyph.text is " " | "-" | "—" or glyph.width > 1 }

// The last column is kept for the space that ends a row.
fn wrap(take glyphs: List<Glyph>, width: Size, first_indent: Size, indent: Size) -> List<Row> {
  claim shown(result) == text_of(old glyphs)

  var rows = List<Row>(), row = Row { indent: first_indent, glyphs: [] }, used = first_indent
  for at, glyph in take glyphs {
    room = if glyph.text == " " { width } else { width - 1 }
    while used + glyph.width > room and not row.glyphs.is_empty() {
      invariant shown(rows) + text_of(row.glyphs) == text_of((old glyphs)[..at])

      last = row.glyphs.find_last_where(can_end_row) else (row.glyphs.size - 1)
      carried = row.glyphs.split_off(last + 1)
      used = indent + carried.sum(moved => moved.width)
      rows.push(replace(edit row, Row { indent, glyphs: carried }))
    }

    used += glyph.width
    row.glyphs.push(glyph)
  }

  rows.push(row)
  rows
}

// `end` is how many cells the note has.
pub fn note_rows(note: Phrase, end: Size, width: Size) -> List<Row> {
  claim shown(result) == note.bytes() + " "

  wrap(glyphs_of(note, end), width, 0, 0)
}

fn paragraph_phrase(body: [BodyCell], footnotes: [Footnote], paragraph: Range) -> Phrase {
  proved require essay.are_numbers_of(body, footnotes)
  claim result.bytes() == essay.numbered(body, paragraph.from, paragraph.to)

  var phrase = Phrase {}
  for at in paragraph.from..paragraph.to {
    invariant phrase.bytes() == essay.numbered(body, paragraph.from, at)

    match body[at] {
      :letter(c, is_italic) => phrase.add("{c}", is_italic, at)
      :line_break(_) => panic("a paragraph stops at its line break")
      :embedded(_) => {
        proof essay.index_counts_markers(body, footnotes, at)
        phrase.add("[{footnotes[essay.index_of(footnotes, at)].number}]", at: at)
      }
    }
  }

  phrase
}

// A title is centered.
fn Row.set_style(edit self, style: ParagraphStyle, width: Size) {
  @style = style
  if style is :title {
    @indent = max(width - @glyphs.sum(glyph => glyph.width), 0) / 2
  }
}

fn paragraph_rows(
  body: [BodyCell],
  footnotes: [Footnote],
  paragraph: Range,
  width: Size,
) -> List<Row> {
  proved require essay.are_numbers_of(body, footnotes)
  claim shown(result) == essay.numbered(body, paragraph.from, paragraph.to) + " "

  style = essay.style_of(body, paragraph)
  (first_indent, indent) = match style {
    :ordinary => (if essay.follows_quotation(body, paragraph) { 0 } else { paragraph_indent }, 0)
    :quotation => (quotation_indent, quotation_indent)
    :heading | :title => (0, 0)
  }

  phrase = paragraph_phrase(body, footnotes, paragraph)
  var rows = wrap(glyphs_of(phrase, paragraph.to), width, first_indent, indent)
  for edit row in rows { row.set_style(style, width) }
  rows
}

// Lays out just enough of the essay to have `reach` rows above and below the cursor.
pub fn essay_rows(
  body: [BodyCell],
  footnotes: [Footnote],
  cursor: Size,
  reach: Size,
  width: Size,
) -> List<Row> {
  proved require essay.are_numbers_of(body, footnotes)

  own = prose.paragraph_at(body, cursor)
  var above = List<Row>(), from = own.from
  while from > 0 and above.size < reach {
    paragraph = prose.paragraph_at(body, from - 1)
    above = paragraph_rows(body, footnotes, paragraph, width) + above
    from = paragraph.from
  }

  var below = List<Row>(), to = own.to
  while to + 1 < body.size and below.size < reach {
    paragraph = prose.paragraph_at(body, to + 1)
    below.append(paragraph_rows(body, footnotes, paragraph, width))
    to = paragraph.to
  }

  above + paragraph_rows(body, footnotes, own, width) + below
}

pub fn Row.start(self) -> Size { @glyphs[0].at }

pub fn Row.end(self) -> Size { @glyphs[@glyphs.size - 1].at }

// Returns the row and the column of a position, which mustn't be past the last row.
pub fn locate(rows: [Row], at: Size) -> (Size, Size) {
  index = rows.find_where(row => row.end() >= at) else panic("the rows reach the cursor")
  row = rows[index]
  (index, row.indent + row.glyphs.filter(glyph => glyph.at < at).sum(glyph => glyph.width))
}

// Returns the position at a column, or the nearest one. The cursor can't go inside a marker or a
// citation, so it carries on to the far side, and one that fills a row doesn't trap it.
pub fn Row.position_at(self, column: Int, is_backward: Bool) -> Size {
  var index = 0, right_edge = @indent + @glyphs[0].width
  while right_edge <= column and index + 1 < @glyphs.size {
    index += 1
    right_edge += @glyphs[index].width
  }

  glyph = @glyphs[index]
  if glyph.is_continuation and not is_backward { glyph.at + 1 } else { glyph.at }
}
