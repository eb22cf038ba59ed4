part of export

proof fn spaces_have_no_markers(body: [BodyCell], from: Int, to: Int) {
  require 0 <= from <= to <= body.size, prose.has_only_spaces(body, from, to)
  claim markers_before(body, from) == markers_before(body, to)
}

proof fn notes_join(printer: Printer, middle: Int, to: Int) {
  require 0 <= middle <= to <= printer.footnotes().size
  claim notes_by_rule(printer, 0, middle) + notes_by_rule(printer, middle, to)
    == notes_by_rule(printer, 0, to)
}
