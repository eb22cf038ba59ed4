// What the student can do to an essay. This module knows nothing about the screen or the keys.
part formatting, rearranging, proofs/rearranging

import ./essay { BodyCell, Citation, Essay, Note, NoteCell }
import ./history { History, Place, Selection, Splice, Step }
import ./phrase { Phrase }
import ./prose { Cell, Motion, ParagraphStyle, Range, has_only_spaces, is_paragraph }
import ./sources { Source, SourceId }

pub table Refusal   | message: Str {
  no_note_here      | "This paragraph has no notes."
  note_in_note      | "A note can't have a note of its own."
  no_citation_here  | "There's no citation here."
  nothing_selected  | "Select something with Shift and the arrows, or put the cursor by a marker."
  nothing_to_paste  | "Nothing has been cut or copied."
  citation_in_essay | "A citation can only go in a note."
  no_paragraph_here | "There's no paragraph here."
  already_first     | "This is already the first paragraph."
  already_last      | "This is already the last paragraph."
  style_in_note     | "A note can't have a style. Only the essay's paragraphs can."
  no_text_selected  | "There's no text in the selection."
  nothing_to_undo   | "There's nothing to undo."
  nothing_to_redo   | "There's nothing to redo."
}

pub type Editor {
  pub readonly paper: Essay,
  pub readonly place: Place,
  history: History,
  clipboard: Frozen<Clipboard>,
  // Whether the last edit was a typed character.
  was_typing: Bool = false,
  // Whether Ctrl-T has made the next typing italic or upright, since the cursor last moved.
  chosen_italics: Bool? = none,
  // How many notes have been deleted or cut so far. Undo and redo don't change it.
  pub readonly notes_removed: Int = 0,
}
  claim @history.fits(@paper.body)

  // Whatever changes the essay or a note can be undone. The three exceptions have their own claims.
  claim every pub method except [type_char, undo, redo] {
    has_same_versions(old self, self) or is_one_edit(old self, self)
  }

  // The harm: writing in a note never touches the essay or another note.
  claim every pub method except [undo, redo] {
    if old @place is :in_note(marker, _) and @place is :in_note(_, _) {
      @paper.body.size == (old @paper.body).size and every at, cell in @paper.body {
        cell == (old @paper.body)[at] or (at == marker and cell is :embedded(_))
      }
    }
  }

spec fn Editor.earlier(self) -> [[BodyCell]] { @history.earlier(@paper.body) }

spec fn Editor.later(self) -> [[BodyCell]] { @history.later(@paper.body) }

spec fn has_same_versions(before: Editor, after: Editor) -> Bool {
  after.paper.body == before.paper.body and after.history == before.history
}

// One undo would bring back the essay as it was, and the next would go on from there.
spec fn is_one_edit(before: Editor, after: Editor) -> Bool {
  after.earlier() == before.earlier() + [before.paper.body.value] and after.later().is_empty()
}

pub fn Editor.new(take paper: Essay) -> Editor {
  Editor {
    paper,
    place: :in_essay(Selection.at(0)),
    history: History.new(),
    clipboard: Frozen.of(:empty),
  }
}

pub fn Editor.note_at(self, marker: Size) -> [NoteCell] {
  :embedded(note) = @paper.body[marker] else panic("an open note always has its marker")
  note.cells
}

// The selection in whichever pane the student is writing in.
pub fn Editor.selection(self) -> Selection {
  match @place {
    :in_essay(selection) | :in_note(_, selection) => selection
  }
}

// While a note is open, the essay's cursor waits just after its marker.
pub fn Editor.essay_cursor(self) -> Size {
  match @place {
    :in_essay(selection) => selection.head
    :in_note(marker, _) => marker + 1
  }
}

// The marker of the note that's open, or of the one that would open.
pub fn Editor.current_marker(self) -> Size? { prose.embedded_near(@paper.body, @essay_cursor()) }

fn Editor.go_to(edit self, place: Place) {
  if place != @place { @chosen_italics = none }
  @place = place
}

fn Editor.select(edit self, selection: Selection) {
  @go_to(
    if @place is :in_note(marker, _) { :in_note(marker, selection) } else { :in_essay(selection) }
  )
}

pub fn Editor.move_to(edit self, head: Size, selects: Bool) {
  @select(Selection { anchor: if selects { @selection().anchor } else { head }, head })
}

fn Editor.target(self, motion: Motion) -> Size {
  match @place {
    :in_essay(selection) => prose.moved(@paper.reachable(), selection.head, motion)
    :in_note(marker, selection) => prose.moved(@note_at(marker), selection.head, motion)
  }
}

pub fn Editor.move(edit self, motion: Motion, selects: Bool) {
  range = @selection().range()
  if selects or range.is_empty() or motion is not :left | :right {
    return @move_to(@target(motion), selects)
  }

  @move_to(if motion.is_backward { range.from } else { range.to }, false)
}

pub fn Editor.select_all(edit self) { @select(Selection { anchor: 0, head: @target(:end) }) }

fn Editor.splice(
  edit self,
  range: Range,
  take cells: List<BodyCell>,
  after: Place,
  extends_last: Bool = false,
) {
  step = Step { splice: Splice { range, cells }, before: @place, after }
  @history.apply(step, edit @paper.body, extends_last)
  @go_to(after)
  @was_typing = false
}

fn Editor.count_removed_notes(edit self, range: Range) {
  @notes_removed += @paper.body[range.from..range.to].count(essay.is_marker)
}

// The paragraph that the cursor ends up in gets `last_style`.
fn Editor.replace_in_essay(
  edit self,
  range: Range,
  take cells: List<BodyCell>,
  last_style: ParagraphStyle,
  extends_last: Bool = false,
) {
  @count_removed_notes(range)
  after: Place = :in_essay(Selection.at(range.from + cells.size))
  last = prose.paragraph_at(@paper.body, range.to)
  if essay.style_of(@paper.body, last) == last_style {
    @splice(range, cells, after, extends_last)
  } else {
    restyled = cells + @paper.body[range.to..last.to] + [:line_break(last_style)]
    @splice(Range { from: range.from, to: last.to + 1 }, restyled, after, extends_last)
  }
}

// The cursor goes after the cells, unless something is to be `selected`.
fn Editor.replace_in_note(
  edit self,
  marker: Size,
  range: Range,
  cells: [NoteCell],
  extends_last: Bool = false,
  selected: Selection? = none,
) {
  before = @note_at(marker)
  note = Note { cells: before[..range.from] + cells + before[range.to..] }
  after: Place = :in_note(marker, selected else Selection.at(range.from + cells.size))
  @splice(Range { from: marker, to: marker + 1 }, [:embedded(Frozen.of(note))], after, extends_last)
}

fn Editor.cleaned(self, text: Str) -> Text {
  if @place is :in_note(_, _) { prose.clean_line(text) } else { prose.clean(text) }
}

// What's typed is upright after a line break.
fn Editor.as_typed(self, text: Str) -> Phrase {
  cleaned = @cleaned(text)
  line_end = cleaned.find_or_end('\n')
  var typed = Phrase {}
  typed.add(cleaned[..line_end], @types_italics())
  typed.add(cleaned[line_end..])
  typed
}

fn cells_of<T: Owned>(text: Phrase, style: ParagraphStyle = :ordinary) -> List<Cell<T>> {
  var cells = List<Cell<T>>()
  for span in text.spans {
    cells.append(prose.from_text(span.text, style, span.is_italic))
  }

  cells
}

fn Editor.replace_with_text(edit self, range: Range, text: Phrase, extends_last: Bool = false) {
  if text.spans.is_empty() and range.is_empty() { return }
  match @place {
    :in_essay(_) => {
      style = style_after_erasing(@paper.body, range)
      @replace_in_essay(range, cells_of(text, style), style, extends_last)
    }
    :in_note(marker, _) => @replace_in_note(marker, range, cells_of(text), extends_last)
  }
}

// Typing is undone a word at a time.
pub fn Editor.type_char(edit self, c: Char) {
  // It's an edit of its own, or else it's undone along with the typing just before it.
  claim has_same_versions(old self, self)
    or is_one_edit(old self, self)
    or (old @was_typing and not @earlier().is_empty() and @earlier() == (old self).earlier())

  if c == '\n' and @place is :in_essay(selection) {
    @split_paragraph(selection.range())
  } else {
    @replace_with_text(
      @selection().range(),
      @as_typed("{c}"),
      extends_last: @was_typing and not c.is_space(),
    )
  }

  @was_typing = true
}

pub fn Editor.insert_text(edit self, text: Str) {
  @replace_with_text(@selection().range(), @as_typed(text))
}

// Erases the selection, or if there's none, as far as the motion goes.
pub fn Editor.erase(edit self, motion: Motion) {
  var selection = @selection()
  if selection.range().is_empty() { selection.head = @target(motion) }
  @replace_with_text(selection.range(), Phrase {})
}

// Adds a marker at the cursor, or after the selection, and opens its note.
pub fn Editor.add_note(edit self) {
  :in_essay(selection) = @place else fail Refusal.note_in_note
  at = selection.range().to
  @splice(
    Range { from: at, to: at },
    [:embedded(Frozen.of(Note {}))],
    :in_note(at, Selection.at(0)),
  )
}

fn Editor.open_note_at(edit self, marker: Size) {
  @go_to(:in_note(marker, Selection.at(@note_at(marker).size)))
}

pub fn Editor.open_note(edit self) {
  @open_note_at(@current_marker() else fail Refusal.no_note_here)
}

// Goes from the open note to the one before or after it, if there is one.
pub fn Editor.open_neighbor(edit self, is_backward: Bool) {
  :in_note(marker, _) = @place else return
  neighbor = if is_backward {
    @paper.body[..marker].find_last_where(essay.is_marker)
  } else {
    @paper.body[marker + 1..].find_where(essay.is_marker).map(ahead => marker + 1 + ahead)
  }

  @open_note_at(neighbor else return)
}

// Goes back to the essay, with nothing selected.
pub fn Editor.close_note(edit self) { @go_to(:in_essay(Selection.at(@essay_cursor()))) }

// Cites a source in the open note, or else in a new one.
pub fn Editor.cite(edit self, take citation: Citation) {
  match @place {
    :in_note(marker, selection) =>
      @replace_in_note(marker, selection.range(), [:embedded(citation)])
    :in_essay(selection) => {
      at = selection.range().to
      note = Frozen.of(Note { cells: [:embedded(citation)] })
      @splice(Range { from: at, to: at }, [:embedded(note)], :in_note(at, Selection.at(1)))
    }
  }
}

// Selects the citation nearest to the cursor, so that `cite` will replace it.
pub fn Editor.select_citation(edit self) -> Citation {
  marker = @current_marker() else fail Refusal.no_citation_here
  cells = @note_at(marker)
  cursor = if @place is :in_note(_, selection) { selection.head } else { cells.size }
  at = prose.embedded_near(cells, cursor) else fail Refusal.no_citation_here
  :embedded(citation) = copy cells[at] else panic("that position has a citation")
  @go_to(:in_note(marker, Selection { anchor: at, head: at + 1 }))
  citation
}

pub fn Editor.undo(edit self) {
  claim fails == (old self).earlier().is_empty()
  claim if fails {
    has_same_versions(old self, self)
  } else {
    @earlier() + [@paper.body.value] == (old self).earlier()
      and @later() == (old self).later() + [(old @paper.body).value]
  }

  @go_to(@history.undo(edit @paper.body) else fail Refusal.nothing_to_undo)
}

pub fn Editor.redo(edit self) {
  claim fails == (old self).later().is_empty()
  claim if fails {
    has_same_versions(old self, self)
  } else {
    @later() + [@paper.body.value] == (old self).later()
      and @earlier() == (old self).earlier() + [(old @paper.body).value]
  }

  @go_to(@history.redo(edit @paper.body) else fail Refusal.nothing_to_redo)
}

pub fn Editor.add_source(edit self, take source: Source) -> SourceId { @paper.library.add(source) }

pub fn Editor.update_source(edit self, id: SourceId, take source: Source) {
  @paper.library.update(id, source)
}

// The source stays on the list for as long as a note cites it.
pub fn Editor.remove_source(edit self, id: SourceId) { @paper.library.remove(id) }
