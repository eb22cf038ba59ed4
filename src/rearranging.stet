// Cutting, pasting and moving paragraphs. Each marker holds its note, so the claims that say where
// the cells end up also say that no note is lost, changed or left behind.
part of editor

type Clipboard =
  | empty
  // A selection stops short of its last paragraph's line break, which has that one's style.
  | from_essay(List<BodyCell>, last_style: ParagraphStyle)
  | from_note(List<NoteCell>)
  // A whole paragraph, without its line break.
  | paragraph(List<BodyCell>, ParagraphStyle)

// With nothing selected, cutting and copying take the marker or citation that the cursor touches.
fn range_to_copy<T>(cells: [Cell<T>], selection: Selection) -> Range {
  claim if not selection.range().is_empty() { succeeds and result == selection.range() }

  if not selection.range().is_empty() { return selection.range() }
  at = prose.embedded_beside(cells, selection.head) else fail Refusal.nothing_selected
  Range { from: at, to: at + 1 }
}

pub fn Editor.copy_selection(edit self) {
  claim @paper.body == old @paper.body
  claim if @place is :in_essay(selection) and selection.anchor != selection.head {
    range = selection.range()
    succeeds
      and range.to <= @paper.body.size
      and @clipboard.value is :from_essay(cells, _)
      and cells == @paper.body[range.from..range.to]
  }

  match @place {
    :in_essay(selection) => {
      range = range_to_copy(@paper.body, selection)
      last_style = essay.style_at(@paper.body, range.to)
      @clipboard = Frozen.of(:from_essay(copy @paper.body[range.from..range.to], last_style))
    }
    :in_note(marker, selection) => {
      range = range_to_copy(@note_at(marker), selection)
      @clipboard = Frozen.of(:from_note(copy @note_at(marker)[range.from..range.to]))
    }
  }
}

spec fn has_marker_at(body: [BodyCell], at: Int) -> Bool {
  0 <= at < body.size and body[at] is :embedded(_)
}

pub fn Editor.cut(edit self) {
  // Putting the clipboard back at the cursor would give the essay's words and notes as they were.
  claim if succeeds and old @place is :in_essay(_) {
    @clipboard.value is :from_essay(cells, _)
      and @place is :in_essay(cursor)
      and cursor.head <= @paper.body.size
      and differs_only_in_styles(
        old @paper.body,
        @paper.body[..cursor.head] + cells + @paper.body[cursor.head..],
      )
  }

  // If something is selected, that's just what is cut.
  claim if old @place is :in_essay(selection) and selection.anchor != selection.head {
    succeeds
      and @place == :in_essay(Selection.at(min(selection.anchor, selection.head)))
      and @paper.body.size == (old @paper.body).size - (selection.head - selection.anchor).abs()
  }

  // Otherwise it's the marker that the cursor touches, and the one before it if there are two.
  claim if old @place is :in_essay(selection) and selection.anchor == selection.head {
    if has_marker_at(old @paper.body, selection.head - 1) {
      succeeds and @paper.body.value == (old @paper.body).without(selection.head - 1)
    } else if has_marker_at(old @paper.body, selection.head) {
      succeeds and @paper.body.value == (old @paper.body).without(selection.head)
    } else {
      fails and @paper.body == old @paper.body
    }
  }

  @copy_selection()
  match @place {
    :in_essay(selection) => {
      range = range_to_copy(@paper.body, selection)
      @replace_in_essay(range, [], style_after_erasing(@paper.body, range))
    }
    :in_note(marker, selection) =>
      @replace_in_note(marker, range_to_copy(@note_at(marker), selection), [])
  }
}

// A paragraph's range leaves out its line break, which goes wherever the paragraph does.
spec fn is_whole(body: [BodyCell], range: Range) -> Bool {
  is_paragraph(body, range) and range.to < body.size
}

spec fn has_paragraph(body: [BodyCell], cells: [BodyCell]) -> Bool {
  any range: Range {
    is_whole(body, range) and body[range.from..=range.to] == cells
  }
}

// The harm: no paragraph is broken up or run into another, so no marker leaves its words, and
// none loses its style or italics.
spec fn keeps_paragraphs(before: [BodyCell], after: [BodyCell]) -> Bool {
  every range: Range {
    if is_whole(before, range) { has_paragraph(after, before[range.from..=range.to]) }
  }
}

spec fn keeps_other_paragraphs(before: [BodyCell], after: [BodyCell], own: Range) -> Bool {
  every range: Range {
    if is_whole(before, range) and range != own {
      has_paragraph(after, before[range.from..=range.to])
    }
  }
}

// The paragraph leaves along with its line break, and nothing else does. If it was the only one, an
// empty one is left.
spec fn is_cut_paragraph(before: [BodyCell], after: [BodyCell], own: Range) -> Bool {
  is_whole(before, own)
    and if own.from == 0 and own.to + 1 == before.size {
      after == [:line_break(:ordinary)]
    } else {
      after == before[..own.from] + before[own.to + 1..]
    }
}

fn Editor.replace_paragraphs(edit self, range: Range, take cells: List<BodyCell>, cursor: Size) {
  @count_removed_notes(range)
  @splice(range, cells, :in_essay(Selection.at(cursor)))
}

pub fn Editor.cut_paragraph(edit self) {
  spec before = old @paper.body
  spec own = prose.paragraph_at(before, old @essay_cursor())

  // The paragraph goes on the clipboard whole, with its notes and its style.
  claim if has_only_spaces(before, own.from, own.to) {
    @clipboard == old @clipboard
  } else {
    @clipboard.value is :paragraph(cells, style)
      and own.to < before.size
      and cells + [:line_break(style)] == before[own.from..=own.to]
  }

  claim is_cut_paragraph(before, @paper.body, own)
  claim keeps_other_paragraphs(before, @paper.body, own)

  paragraph = prose.paragraph_at(@paper.body, @essay_cursor())
  cells = copy @paper.body[paragraph.from..paragraph.to]
  style = essay.style_of(@paper.body, paragraph)

  // Clearing away a blank line mustn't lose what's on the clipboard.
  if not prose.is_blank(cells) { @clipboard = Frozen.of(:paragraph(cells, style)) }

  whole = Range { from: paragraph.from, to: paragraph.to + 1 }
  if whole.to < @paper.body.size {
    @replace_paragraphs(whole, [], whole.from)
  } else if whole.from > 0 {
    @replace_paragraphs(whole, [], whole.from - 1)
  } else if @paper.body.value != [:line_break(:ordinary)] {
    @replace_paragraphs(whole, [:line_break(:ordinary)], 0)
  }

  proof cut_keeps_other_paragraphs(before, @paper.body, paragraph)
}

spec fn is_pasted_paragraph(
  before: [BodyCell],
  after: [BodyCell],
  cells: [BodyCell],
  around: Range,
  is_above: Bool,
) -> Bool {
  is_paragraph(before, around)
    and (is_above or around.to < before.size)
    and cells.last() is some(:line_break(_))
    and after
      == if is_above {
        before[..around.from] + cells + before[around.from..]
      } else {
        before[..=around.to] + cells + before[around.to + 1..]
      }
}

// It goes above the cursor's paragraph if the cursor is at the start of that, and otherwise below.
// The cells include its line break.
fn Editor.paste_paragraph(edit self, cells: [BodyCell]) {
  proved require cells.last() is some(:line_break(_))

  cursor = @essay_cursor()
  around = prose.paragraph_at(@paper.body, cursor)
  if cursor == around.from {
    @replace_paragraphs(Range { from: cursor, to: cursor }, cells, cursor + cells.size)
  } else {
    @replace_paragraphs(
      Range { from: around.to + 1, to: around.to + 1 },
      cells,
      around.to + cells.size,
    )
  }

  proof paste_keeps_paragraphs(old @paper.body, @paper.body, cells, around, cursor == around.from)
}

// A paragraph with anything that was already there keeps its style. One that's made only of the
// selection has the style that it came from, as long as the selection has a line break.
fn Editor.paste_selection(
  edit self,
  range: Range,
  take cells: List<BodyCell>,
  last_style: ParagraphStyle,
) {
  first_break = cells.find_where(cell => prose.is_break(cell))
    else return @replace_in_essay(range, cells, style_after_erasing(@paper.body, range))

  if not prose.starts_paragraph(@paper.body, range.from) {
    cells[first_break] = :line_break(essay.style_at(@paper.body, range.from))
  }

  ends_paragraph = prose.is_break(@paper.body[range.to])
  style = if ends_paragraph { last_style } else { essay.style_at(@paper.body, range.to) }
  @replace_in_essay(range, cells, style)
}

// Only letters can cross between the essay and a note.
fn Editor.paste_letters<T>(edit self, cells: [Cell<T>], refusal: Refusal) {
  if cells.any(cell => cell is :embedded(_)) { fail refusal }
  var text = Phrase {}
  for run in cells.chunks_by(cell => prose.is_italic_letter(cell)) {
    text.add(@cleaned(prose.leading_text(run)), prose.is_italic_letter(run[0]))
  }

  @replace_with_text(@selection().range(), text)
}

pub fn Editor.paste(edit self) {
  claim if old @place is :in_essay(selection)
      and (old @clipboard).value is :paragraph(cells, style) {
    around = prose.paragraph_at(old @paper.body, selection.head)
    succeeds
      and is_pasted_paragraph(
        old @paper.body,
        @paper.body,
        cells + [:line_break(style)],
        around,
        selection.head == around.from,
      )
      and keeps_paragraphs(old @paper.body, @paper.body)
  }

  claim if old @place is :in_essay(selection) and (old @clipboard).value is :from_essay(cells, _) {
    succeeds
      and differs_only_in_styles(
        (old @paper.body)[..selection.range().from]
          + cells
          + (old @paper.body)[selection.range().to..],
        @paper.body,
      )
  }

  // It can be pasted again, and a paste that's refused changes nothing.
  claim @clipboard == old @clipboard
  claim if fails { @paper.body == old @paper.body }

  clipboard = copy @clipboard
  match (@place, clipboard.value) {
    (_, :empty) => fail Refusal.nothing_to_paste
    (:in_essay(selection), :from_essay(cells, last_style)) =>
      @paste_selection(selection.range(), cells, last_style)
    (:in_essay(_), :paragraph(cells, style)) => @paste_paragraph(cells + [:line_break(style)])
    (:in_essay(_), :from_note(cells)) => @paste_letters(cells, :citation_in_essay)
    (:in_note(marker, selection), :from_note(cells)) =>
      @replace_in_note(marker, selection.range(), cells)
    (:in_note(_, _), :from_essay(cells, _) | :paragraph(cells, _)) =>
      @paste_letters(cells, :note_in_note)
  }
}

// Two paragraphs that aren't blank, with only line breaks and blank lines between them.
spec fn are_neighbors(body: [BodyCell], upper: Range, lower: Range) -> Bool {
  is_whole(body, upper)
    and is_whole(body, lower)
    and upper.to < lower.from
    and not has_only_spaces(body, upper.from, upper.to)
    and not has_only_spaces(body, lower.from, lower.to)
    and has_only_spaces(body, upper.to, lower.from)
}

// Each paragraph stays in one piece, so its markers stay with their words.
spec fn is_swap(before: [BodyCell], after: [BodyCell], upper: Range, lower: Range) -> Bool {
  are_neighbors(before, upper, lower)
    and after
      == before[..upper.from]
        + before[lower.from..=lower.to]
        + before[upper.to + 1..lower.from]
        + before[upper.from..=upper.to]
        + before[lower.to + 1..]
}

// Swaps two paragraphs, leaving the blank lines between them where they are.
fn Editor.swap_paragraphs(edit self, upper: Range, lower: Range, cursor: Size) {
  proved require are_neighbors(@paper.body, upper, lower)
  claim is_swap(old @paper.body, @paper.body, upper, lower)
  claim keeps_paragraphs(old @paper.body, @paper.body)
  claim is_one_edit(old self, self) and @place == :in_essay(Selection.at(cursor))

  body = @paper.body
  swapped =
    body[lower.from..=lower.to] + body[upper.to + 1..lower.from] + body[upper.from..=upper.to]
  @splice(Range { from: upper.from, to: lower.to + 1 }, swapped, :in_essay(Selection.at(cursor)))
  proof swap_keeps_paragraphs(old @paper.body, @paper.body, upper, lower)
}

// Moves the cursor's paragraph past the one above or below it. The cursor goes along.
pub fn Editor.move_paragraph(edit self, is_up: Bool) {
  spec before = old @paper.body
  spec moving = prose.paragraph_at(before, old @essay_cursor())
  claim keeps_paragraphs(before, @paper.body)
  claim if succeeds {
    any other: Range {
      if is_up {
        is_swap(before, @paper.body, other, moving)
      } else {
        is_swap(before, @paper.body, moving, other)
      }
    }
  }

  // It's refused just when there's nothing to move, or nothing to move it past.
  claim fails
    == (has_only_spaces(before, moving.from, moving.to)
      or (is_up and has_only_spaces(before, 0, moving.from))
      or (not is_up and has_only_spaces(before, moving.to, before.size)))
  claim if fails { @paper.body == before }

  cursor = @essay_cursor()
  own = prose.paragraph_at(@paper.body, cursor)
  if prose.is_blank(@paper.body[own.from..own.to]) { fail Refusal.no_paragraph_here }
  if is_up {
    above = @paper.body[..own.from].find_last_where(cell => not prose.is_space(cell))
      else fail Refusal.already_first
    upper = prose.paragraph_at(@paper.body, above)
    @swap_paragraphs(upper, own, upper.from + (cursor - own.from))
  } else {
    below = @paper.body[own.to..].find_where(cell => not prose.is_space(cell))
      else fail Refusal.already_last
    lower = prose.paragraph_at(@paper.body, own.to + below)
    @swap_paragraphs(own, lower, lower.to - (own.to - cursor))
  }
}
