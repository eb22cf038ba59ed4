// Prose is a list of cells. The essay and each of its notes are both prose, and differ only in what
// they embed between their letters: the essay embeds notes, and a note embeds citations.
import unicode

pub type ParagraphStyle = ordinary | quotation | heading | title

pub fn ParagraphStyle.next(self) -> ParagraphStyle {
  match self {
    :ordinary => :quotation
    :quotation => :heading
    :heading => :title
    :title => :ordinary
  }
}

// A line break holds the style of the paragraph that it ends.
pub type Cell<T> = letter(Char, is_italic: Bool) | embedded(T) | line_break(ParagraphStyle)

// The cells from `from` up to, but not including, `to`.
pub data Range { from: Size, to: Size } where from <= to

pub fn Range.is_empty(self) -> Bool { @from == @to }

pub fn is_break<T>(cell: Cell<T>) -> Bool { cell is :line_break(_) }

pub fn starts_paragraph<T>(cells: [Cell<T>], at: Size) -> Bool {
  at == 0 or is_break(cells[at - 1])
}

pub fn is_space<T>(cell: Cell<T>) -> Bool {
  cell is :line_break(_) or (cell is :letter(c, _) and c.is_space())
}

pub fn is_italic_letter<T>(cell: Cell<T>) -> Bool { cell is :letter(_, true) }

pub fn char_of<T>(cell: Cell<T>) -> Char? {
  match cell {
    :letter(c, _) => c
    :line_break(_) => '\n'
    :embedded(_) => none
  }
}

pub fn is_blank<T>(cells: [Cell<T>]) -> Bool { cells.all(cell => is_space(cell)) }

pub fn is_control(c: Char) -> Bool { c is '\u{0}'..='\u{1f}' | '\u{7f}'..='\u{9f}' }

// Makes typed or pasted text safe to show. Each kind of line ending becomes a line break, a tab
// becomes a space, and other control characters are dropped.
pub fn clean(text: Str) -> Text {
  var cleaned = ""
  for c in text.replace("\r\n", "\n").chars {
    match c {
      '\n' | '\r' | '\u{b}' | '\u{c}' | '\u{85}' | '\u{2028}' | '\u{2029}' => cleaned.push('\n')
      '\t' => cleaned.push(' ')
      _ if is_control(c) => {}
      else => cleaned.push_char(c)
    }
  }

  cleaned
}

pub fn clean_line(text: Str) -> Text { clean(text).replace("\n", " ") }

pub fn clean_field(text: Str) -> Text { unicode.trim(clean_line(text)) }

// Pasted text can have no-break or thin spaces, which look like any other. An ideographic space
// stays, since a Chinese or Japanese name isn't turned round at it.
pub fn with_plain_spaces(text: Str) -> Text {
  var plain = ""
  for c in text.chars {
    plain.push_char(if c.is_space() and c != '\u{3000}' { ' ' } else { c })
  }

  plain
}

pub fn from_text<T: Owned>(
  text: Str,
  style: ParagraphStyle = :ordinary,
  is_italic: Bool = false,
) -> List<Cell<T>> {
  var cells = List<Cell<T>>()
  for c in text.chars {
    cells.push(if c == '\n' { :line_break(style) } else { :letter(c, is_italic) })
  }

  cells
}

// Returns the text up to the first embedded cell.
pub fn leading_text<T>(cells: [Cell<T>]) -> Text {
  var text = ""
  for cell in cells { text.push_char(char_of(cell) else break) }

  text
}

// Whether a range runs from one line break to the next, or to an end of the prose.
pub spec fn is_paragraph<T>(cells: [Cell<T>], range: Range) -> Bool {
  range.to <= cells.size
    and (range.from == 0 or cells[range.from - 1] is :line_break(_))
    and (range.to == cells.size or cells[range.to] is :line_break(_))
    and every at in range.from..range.to { cells[at] is not :line_break(_) }
}

pub spec fn has_only_spaces<T>(cells: [Cell<T>], from: Int, to: Int) -> Bool {
  every at in from..to {
    0 <= at < cells.size
      and (cells[at] is :line_break(_) or (cells[at] is :letter(c, _) and c.is_space()))
  }
}

// Returns the paragraph around a position, without its line break.
pub fn paragraph_at<T>(cells: [Cell<T>], at: Size) -> Range {
  require at <= cells.size
  claim result.from <= at <= result.to <= cells.size
  claim is_paragraph(cells, result)

  var from = at, to = at
  while from > 0 and not is_break(cells[from - 1]) { from -= 1 }
  while to < cells.size and not is_break(cells[to]) { to += 1 }
  Range { from, to }
}

pub spec fn end_of(ranges: [Range]) -> Int { ranges.last()?.to else 0 }

// Whether these are paragraphs that aren't blank, in order, with only spaces before and between
// them.
pub spec fn are_paragraphs<T>(cells: [Cell<T>], ranges: [Range]) -> Bool {
  every i, range in ranges {
    is_paragraph(cells, range)
      and not has_only_spaces(cells, range.from, range.to)
      and end_of(ranges[..i]) <= range.from
      and has_only_spaces(cells, end_of(ranges[..i]), range.from)
  }
}

// Returns the paragraphs that aren't blank.
pub fn paragraphs<T>(cells: [Cell<T>]) -> List<Range> {
  claim are_paragraphs(cells, result) and has_only_spaces(cells, end_of(result), cells.size)

  var found = List<Range>(), at = 0
  while at < cells.size {
    invariant are_paragraphs(cells, found) and end_of(found) <= at
    invariant has_only_spaces(cells, end_of(found), min(at, cells.size))
    invariant at == 0 or at > cells.size or cells[at - 1] is :line_break(_)

    paragraph = paragraph_at(cells, at)
    if not is_blank(cells[paragraph.from..paragraph.to]) { found.push(paragraph) }
    at = paragraph.to + 1
  }

  found
}

// Returns the positions in a paragraph where the cursor can rest, which include both of its ends.
// It can't rest inside a grapheme, such as a letter with a combining accent.
fn cursor_stops<T>(cells: [Cell<T>], paragraph: Range) -> List<Size> {
  var stops: List<Size> = [paragraph.from], at = paragraph.from
  while at < paragraph.to {
    for grapheme in unicode.graphemes(leading_text(cells[at..paragraph.to])) {
      at += grapheme.char_count()
      stops.push(at)
    }

    if at < paragraph.to {
      at += 1
      stops.push(at)
    }
  }

  stops
}

fn step_left<T>(cells: [Cell<T>], at: Size) -> Size {
  cursor_stops(cells, paragraph_at(cells, at)).last_where(stop => stop < at) else max(at - 1, 0)
}

fn step_right<T>(cells: [Cell<T>], at: Size) -> Size {
  next = cursor_stops(cells, paragraph_at(cells, at)).first_where(stop => stop > at)
  next else min(at + 1, cells.size)
}

fn word_left<T>(cells: [Cell<T>], from: Size) -> Size {
  var at = from
  while at > 0 and is_space(cells[at - 1]) { at -= 1 }
  while at > 0 and not is_space(cells[at - 1]) { at -= 1 }
  at
}

fn word_right<T>(cells: [Cell<T>], from: Size) -> Size {
  var at = from
  while at < cells.size and is_space(cells[at]) { at += 1 }
  while at < cells.size and not is_space(cells[at]) { at += 1 }
  at
}

// What's embedded doesn't count as a word.
pub fn word_count<T>(cells: [Cell<T>]) -> Int {
  var count = 0, is_in_word = false
  for cell in cells {
    c = char_of(cell) else continue
    if not is_in_word and not c.is_space() { count += 1 }
    is_in_word = not c.is_space()
  }

  count
}

pub table Motion | is_backward: Bool {
  left           | true
  right          | false
  word_left      | true
  word_right     | false
  start          | true
  end            | false
}

pub fn moved<T>(cells: [Cell<T>], at: Size, motion: Motion) -> Size {
  match motion {
    :left => step_left(cells, at)
    :right => step_right(cells, at)
    :word_left => word_left(cells, at)
    :word_right => word_right(cells, at)
    :start => 0
    :end => cells.size
  }
}

// Returns the position of the embedded cell that the cursor touches, preferring the one before it.
pub fn embedded_beside<T>(cells: [Cell<T>], at: Size) -> Size? {
  if at > 0 and cells[at - 1] is :embedded(_) { return at - 1 }
  if cells.get(at) is some(:embedded(_)) { at } else { none }
}

// Failing that, it's the next one in the paragraph, since a marker follows the words that it's
// about, or else the paragraph's last.
pub fn embedded_near<T>(cells: [Cell<T>], at: Size) -> Size? {
  if embedded_beside(cells, at) is some(beside) { return beside }
  paragraph = paragraph_at(cells, at)
  if cells[at..paragraph.to].find_where(cell => cell is :embedded(_)) is some(ahead) {
    return at + ahead
  }

  paragraph.from + try cells[paragraph.from..at].find_last_where(cell => cell is :embedded(_))
}
