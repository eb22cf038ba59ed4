part of editor

proof fn swap_keeps_paragraphs(before: [BodyCell], after: [BodyCell], upper: Range, lower: Range) {
  require is_swap(before, after, upper, lower)
  claim keeps_paragraphs(before, after)

  prove every range: Range {
    if is_paragraph(before, range) { has_paragraph(after, before[range.from..range.to]) }
  } by {
    // This is how far the paragraph has moved.
    shift = if range.to < upper.from or range.from > lower.to {
      0
    } else if range == upper {
      lower.to - upper.to
    } else if range == lower {
      upper.from - lower.from
    } else {
      (lower.to - lower.from) - (upper.to - upper.from)
    }

    moved = Range { from: range.from + shift, to: range.to + shift }
    prove after[moved.from..moved.to] == before[range.from..range.to]
    prove is_paragraph(after, moved)
  }
}
