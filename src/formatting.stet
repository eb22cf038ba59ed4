// Changing how the words look.
part of editor

// The harm: no letter or marker changes, so no note or citation can.
spec fn differs_only_in_styles(before: [BodyCell], after: [BodyCell]) -> Bool {
  after.size == before.size and every at, cell in before {
    after[at] == cell or (cell is :line_break(_) and after[at] is :line_break(_))
  }
}

// Returns the paragraphs that have selected text or markers, or with no selection, the cursor's.
fn chosen_paragraphs(body: [BodyCell], selected: Range) -> List<Range> {
  if selected.is_empty() { return [prose.paragraph_at(body, selected.from)] }
  var chosen = List<Range>(), at = selected.from
  while at < selected.to {
    paragraph = prose.paragraph_at(body, at)
    if at < paragraph.to { chosen.push(paragraph) }
    at = paragraph.to + 1
  }

  chosen
}

// Gives the chosen paragraphs the style after the first one's, and returns that.
pub fn Editor.change_style(edit self) -> ParagraphStyle {
  claim differs_only_in_styles(old @paper.body, @paper.body)
  claim if succeeds { is_one_edit(old self, self) } else { has_same_versions(old self, self) }

  :in_essay(selection) = @place else fail Refusal.style_in_note
  chosen = chosen_paragraphs(@paper.body, selection.range())
  first = chosen.first() else fail Refusal.no_text_selected
  style = essay.style_of(@paper.body, first).next()
  range = Range { from: first.to, to: chosen[chosen.size - 1].to + 1 }
  var cells = copy @paper.body[range.from..range.to]
  for paragraph in chosen { cells[paragraph.to - range.from] = :line_break(style) }
  @splice(range, cells, @place)
  style
}

// Paragraphs that are joined have the first one's style, or the last one's if nothing of the first
// is left.
fn style_after_erasing(body: [BodyCell], range: Range) -> ParagraphStyle {
  essay.style_at(body, if prose.starts_paragraph(body, range.from) { range.to } else { range.from })
}

// Both halves keep the style, but at the end, or else the start, the new empty one is ordinary.
fn Editor.split_paragraph(edit self, selected: Range) {
  style = style_after_erasing(@paper.body, selected)
  (upper, lower) = if prose.is_break(@paper.body[selected.to]) {
    (style, ParagraphStyle.ordinary)
  } else if prose.starts_paragraph(@paper.body, selected.from) {
    (ParagraphStyle.ordinary, style)
  } else {
    (style, style)
  }

  @replace_in_essay(selected, [:line_break(upper)], lower)
}
