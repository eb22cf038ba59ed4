part of printer

proof fn spaces_print_nothing(printer: Printer, index: Size, from: Size, to: Size) {
  require index < printer.footnotes().size, from <= to
  require prose.has_only_spaces(printer.footnotes()[index].note.cells, from, to)
  claim printer.cells_gist(index, to) == printer.cells_gist(index, from)

  if from < to { spaces_print_nothing(printer, index, from, to - 1) }
}
