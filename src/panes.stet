// Draws the essay, and below it the notes whose markers are in sight, as at the foot of a page.
import extra/tui { Frame, Style }
import ./editor { Editor }
import ./essay { Footnote, are_numbers_of, index_of }
import ./layout { Row }
import ./phrase { gist_of }
import ./printer { Printer }
import ./prose { Cell, Range }

// Longer lines are hard to read.
const widest_text = 88

// The columns for a note's number.
const gutter = 6

// Where the panes are. One row divides them.
pub data Geometry { left: Size, width: Size, essay_height: Size, notes_height: Size }

pub fn Geometry.new(columns: Size, rows: Size) -> Geometry {
  width = (columns - 2).clamp(gutter + 2, widest_text)
  notes_height = max(rows / 3, 1)
  Geometry {
    left: max(columns - width, 0) / 2,
    width,
    essay_height: max(rows - notes_height - 1, 1),
    notes_height,
  }
}

// Returns the rows around the cursor in the pane that it's in, enough to move a page each way.
pub fn cursor_rows(editor: Editor, geometry: Geometry) -> List<Row> {
  :in_note(marker, _) =
    editor.place else return essay_rows(editor, essay.footnotes(editor.paper.body), geometry)

  printer = Printer(editor.paper)
  note_rows(printer, index_of(printer.footnotes(), marker), geometry, is_open: true)
}

fn essay_rows(editor: Editor, footnotes: [Footnote], geometry: Geometry) -> List<Row> {
  proved require are_numbers_of(editor.paper.body, footnotes)

  layout.essay_rows(
    editor.paper.body,
    footnotes,
    editor.essay_cursor(),
    geometry.essay_height,
    geometry.width,
  )
}

fn note_rows(printer: Printer, index: Size, geometry: Geometry, is_open: Bool) -> List<Row> {
  claim gist_of(layout.shown(result)) == printer.note_gist(index)

  phrase = if is_open { printer.draft(index) } else { printer.note(index) }
  layout.note_rows(phrase, printer.footnotes()[index].note.cells.size, geometry.width - gutter)
}

// Scrolls as little as it can from `wanted` to show the cursor's row and leave no room unused.
fn first_visible(wanted: Int, cursor_row: Size, row_count: Size, height: Size) -> Size {
  require height > 0
  claim result <= cursor_row < result + height

  min(wanted, row_count - height).clamp(max(cursor_row - height + 1, 0), cursor_row)
}

// `current` is the position of a marker to pick out.
fn draw_row<T>(
  edit frame: Frame,
  left: Int,
  top: Int,
  row: Row,
  cells: [Cell<T>],
  selected: Range?,
  current: Size? = none,
) {
  var column = left + row.indent
  for glyph in row.glyphs {
    is_embedded = cells.get(glyph.at) is some(:embedded(_))
    frame.put(column, top, glyph.text, Style {
      color: if current == glyph.at { :yellow } else if is_embedded { :cyan } else { :usual },
      bold: current == glyph.at or row.style is :heading | :title,
      underline: row.style is :title and cells.get(glyph.at) is not some(:line_break(_)),
      italic: glyph.is_italic,
      reverse: selected is some(range) and range.from <= glyph.at < range.to,
    })

    column += glyph.width
  }
}

// Returns the part of the body that's in sight.
fn draw_essay(
  edit frame: Frame,
  editor: Editor,
  printer: Printer,
  geometry: Geometry,
  edit top: Size,
) -> Range {
  proved require are_numbers_of(editor.paper.body, printer.footnotes())

  rows = essay_rows(editor, printer.footnotes(), geometry)
  (cursor_row, cursor_column) = layout.locate(rows, editor.essay_cursor())
  wanted = rows.partition_point(row => row.start() <= top) - 1
  first = first_visible(wanted, cursor_row, rows.size, geometry.essay_height)
  shown = rows[first..].first_items(geometry.essay_height)
  top = shown[0].start()

  selected = if editor.place is :in_essay(selection) { selection.range() } else { none }
  current = editor.current_marker()
  for line, row in shown {
    draw_row(edit frame, geometry.left, line, row, editor.paper.body, selected, current)
  }

  if editor.place is :in_essay(_) {
    frame.cursor = (geometry.left + cursor_column, cursor_row - first)
  }

  Range { from: top, to: shown[shown.size - 1].end() + 1 }
}

// A row of the lower pane, and what's in the gutter beside it.
data NoteLine { index: Size, label: Text, row: Row }

fn note_lines(printer: Printer, index: Size, geometry: Geometry, is_open: Bool) -> List<NoteLine> {
  // A note has its number once, beside the words that the rules give it.
  claim result.size > 0 and result[0].label == signed_decimal(index + 1) + "."
  claim every i in 1..result.size { result[i].label == "" }
  claim gist_of(layout.shown(result.map(line => line.row))) == printer.note_gist(index)

  var lines =
    note_rows(printer, index, geometry, is_open).map(row => NoteLine { index, label: "", row })
  lines[0].label = "{printer.footnotes()[index].number}."
  lines
}

// `in_sight` has the indexes of the notes to list. If they don't all fit, the current one is in
// the middle.
fn draw_notes(
  edit frame: Frame,
  editor: Editor,
  printer: Printer,
  geometry: Geometry,
  in_sight: Range,
) {
  height = geometry.notes_height
  current = editor.current_marker().map(marker => index_of(printer.footnotes(), marker))
  middle = current else index_of(printer.footnotes(), editor.essay_cursor())
  open = if editor.place is :in_note(_, selection) { selection } else { none }

  var lines = List<NoteLine>(), wanted = 0, focus = (0, 0)
  for index in max(middle - height, 0)..min(middle + height + 1, printer.footnotes().size) {
    if current != index and not in_sight.from <= index < in_sight.to { continue }
    added = note_lines(printer, index, geometry, is_open: open is not none and current == index)
    if index <= middle {
      (row, column) = if index == middle and open is some(selection) {
        layout.locate(added.map(line => copy line.row), selection.head)
      } else {
        (0, 0)
      }

      focus = (lines.size + row, column)
      wanted = lines.size - max(height - added.size, 0) / 2
    }

    lines.append(added)
  }

  first = first_visible(wanted, focus.0, lines.size, height)
  pane_top = geometry.essay_height + 1
  for offset, line in lines[first..].first_items(height) {
    footnote = printer.footnotes()[line.index]
    is_current = current == line.index
    if not line.label.is_empty() {
      style = Style { color: if is_current { :yellow } else { :cyan }, bold: is_current }
      frame.put(geometry.left, pane_top + offset, line.label.pad_start(gutter - 1), style)
    }

    selected = if is_current { open?.range() } else { none }
    draw_row(
      edit frame,
      geometry.left + gutter,
      pane_top + offset,
      line.row,
      footnote.note.cells,
      selected,
    )
  }

  if open is not none {
    frame.cursor = (geometry.left + gutter + focus.1, pane_top + focus.0 - first)
  }
}

fn draw_divider(edit frame: Frame, editor: Editor, footnotes: [Footnote], geometry: Geometry) {
  (title, style) = if editor.place is :in_note(marker, _) {
    (
      "Note {footnotes[index_of(footnotes, marker)].number} of {footnotes.size}",
      Style { color: :yellow },
    )
  } else {
    ("Notes", Style { dim: true })
  }

  frame.put(0, geometry.essay_height, "─".repeat(frame.columns), style)
  frame.put(geometry.left + 1, geometry.essay_height, " {title} ", style)
}

// `top` is the position of the first cell on the screen, and is moved to keep the cursor in sight.
pub fn draw(edit frame: Frame, editor: Editor, edit top: Size) {
  geometry = Geometry(frame.columns, frame.rows)
  printer = Printer(editor.paper)
  footnotes = printer.footnotes()
  shown = draw_essay(edit frame, editor, printer, geometry, edit top)
  draw_divider(edit frame, editor, footnotes, geometry)
  in_sight = Range { from: index_of(footnotes, shown.from), to: index_of(footnotes, shown.to) }
  draw_notes(edit frame, editor, printer, geometry, in_sight)
}
