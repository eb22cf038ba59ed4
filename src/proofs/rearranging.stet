part of editor

proof fn swap_keeps_paragraphs(before: [BodyCell], after: [BodyCell], upper: Range, lower: Range) {
  require is_swap(before, after, upper, lower)
  claim keeps_paragraphs(before, after)

  prove every range: Range {
    if is_whole(before, range) { has_paragraph(after, before[range.from..=range.to]) }
  } by {
    // This is how far the paragraph has moved.
    shift = if range.to < upper.from or range.from > lower.to {
      0
    } else if range == upper {
      lower.to - upper.to
    } else if range == lower {
      upper.from - lower.from
    } else {
      (lower.to - lower.from) - (upper.to - upper.from)
    }

    moved = Range { from: range.from + shift, to: range.to + shift }
    prove after[moved.from..=moved.to] == before[range.from..=range.to]
    prove is_whole(after, moved)
  }
}

proof fn cut_keeps_other_paragraphs(before: [BodyCell], after: [BodyCell], own: Range) {
  require is_cut_paragraph(before, after, own)
  claim keeps_other_paragraphs(before, after, own)

  prove every range: Range {
    if is_whole(before, range) and range != own {
      has_paragraph(after, before[range.from..=range.to])
    }
  } by {
    // Only the later paragraphs move.
    shift = if range.from > own.to { own.to + 1 - own.from } else { 0 }
    moved = Range { from: range.from - shift, to: range.to - shift }
    prove after[moved.from..=moved.to] == before[range.from..=range.to]
    prove is_whole(after, moved)
  }
}

proof fn paste_keeps_paragraphs(
  before: [BodyCell],
  after: [BodyCell],
  cells: [BodyCell],
  around: Range,
  is_above: Bool,
) {
  require is_pasted_paragraph(before, after, cells, around, is_above)
  claim keeps_paragraphs(before, after)

  prove every range: Range {
    if is_whole(before, range) { has_paragraph(after, before[range.from..=range.to]) }
  } by {
    // Only the later paragraphs move.
    is_later = range.from > around.to or (is_above and range == around)
    shift = if is_later { cells.size } else { 0 }
    moved = Range { from: range.from + shift, to: range.to + shift }
    prove after[moved.from..=moved.to] == before[range.from..=range.to]
    prove is_whole(after, moved)
  }
}
