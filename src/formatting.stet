// Changing how the words look.
part of editor

// The harm: no letter or marker changes, so no note or citation can.
spec fn differs_only_in_styles(before: [BodyCell], after: [BodyCell]) -> Bool {
  after.size == before.size and every at, cell in before {
    after[at] == cell or (cell is :line_break(_) and after[at] is :line_break(_))
  }
}

spec fn differs_only_in_italics<T: Equal>(before: [Cell<T>], after: [Cell<T>]) -> Bool {
  after.size == before.size and every at, cell in before {
    if cell is :letter(c, _) {
      after[at] is :letter(same, _) and same == c
    } else {
      after[at] == cell
    }
  }
}

// Returns the paragraphs that have selected text or markers, or with no selection, the cursor's.
fn chosen_paragraphs(body: [BodyCell], selected: Range) -> List<Range> {
  claim every paragraph in result { is_paragraph(body, paragraph) }

  if selected.is_empty() { return [prose.paragraph_at(body, selected.from)] }
  var chosen = List<Range>(), at = selected.from
  while at < selected.to {
    paragraph = prose.paragraph_at(body, at)
    if at < paragraph.to { chosen.push(paragraph) }
    at = paragraph.to + 1
  }

  chosen
}

// Gives the chosen paragraphs the style after the first one's, and returns that.
pub fn Editor.change_style(edit self) -> ParagraphStyle {
  claim differs_only_in_styles(old @paper.body, @paper.body)
  claim if succeeds { is_one_edit(old self, self) } else { has_same_versions(old self, self) }

  :in_essay(selection) = @place else fail Refusal.style_in_note
  chosen = chosen_paragraphs(@paper.body, selection.range())
  first = chosen.first() else fail Refusal.no_text_selected
  style = essay.style_of(@paper.body, first).next()
  range = Range { from: first.to, to: chosen[chosen.size - 1].to + 1 }
  var cells = copy @paper.body[range.from..range.to]
  for paragraph in chosen {
    invariant differs_only_in_styles(@paper.body[range.from..range.to], cells)

    cells[paragraph.to - range.from] = :line_break(style)
  }

  @splice(range, cells, @place)
  style
}

// Paragraphs that are joined have the first one's style, or the last one's if nothing of the first
// is left.
fn style_after_erasing(body: [BodyCell], range: Range) -> ParagraphStyle {
  essay.style_at(body, if prose.starts_paragraph(body, range.from) { range.to } else { range.from })
}

// Both halves keep the style, but at the end, or else the start, the new empty one is ordinary.
fn Editor.split_paragraph(edit self, selected: Range) {
  style = style_after_erasing(@paper.body, selected)
  (upper, lower) = if prose.is_break(@paper.body[selected.to]) {
    (style, ParagraphStyle.ordinary)
  } else if prose.starts_paragraph(@paper.body, selected.from) {
    (ParagraphStyle.ordinary, style)
  } else {
    (style, style)
  }

  @replace_in_essay(selected, [:line_break(upper)], lower)
}

// Makes the letters italic, or upright if they're all italic already.
fn with_italics_switched<T: Copy + Owned>(cells: [Cell<T>]) -> List<Cell<T>> {
  if not cells.any(cell => cell is :letter(_, _)) { fail Refusal.no_text_selected }
  is_italic = cells.any(cell => cell is :letter(_, false))
  cells.map(cell => if cell is :letter(c, _) { Cell<T>.letter(c, is_italic) } else { cell })
}

// Whether what's typed now would be italic.
pub fn Editor.types_italics(self) -> Bool {
  at = @selection().range().from
  @chosen_italics else match @place {
    :in_essay(_) => at > 0 and prose.is_italic_letter(@paper.body[at - 1])
    :in_note(marker, _) => at > 0 and prose.is_italic_letter(@note_at(marker)[at - 1])
  }
}

// Switches the selected text, which stays selected, or if there's none, what's typed next.
pub fn Editor.switch_italics(edit self) {
  // The harm: no word, marker, citation or style changes. The type's claims say that in a note,
  // nothing outside it does.
  claim @place == old @place
  claim if @place is :in_note(marker, _) {
    if (old @paper.body).get(marker) is some(:embedded(before)) {
      @paper.body.get(marker) is some(:embedded(after))
        and differs_only_in_italics(before.cells, after.cells)
    }
  } else {
    differs_only_in_italics(old @paper.body, @paper.body)
  }

  range = @selection().range()
  match @place {
    _ if range.is_empty() => @chosen_italics = not @types_italics()
    :in_essay(_) => @splice(range, with_italics_switched(@paper.body[range.from..range.to]), @place)
    :in_note(marker, selection) => {
      switched = with_italics_switched(@note_at(marker)[range.from..range.to])
      @replace_in_note(marker, range, switched, selected: selection)
    }
  }
}
