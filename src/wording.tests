// Shows tests how an essay in the notation of samples.tests is worded.
import ./export
import ./printer { Printer }
import ./samples { sample_essay }
import ./sources { Source }

pub fn worded_notes(notation: Str, cited: [Source]) -> List<Text> {
  paper = sample_essay(notation, cited)
  printer = Printer(paper)
  List.filled_by(printer.footnotes().size, index => printer.note(index).text())
}

// Returns the notes and the bibliography of the plain text, without their headings.
pub fn references(notation: Str, list: [Source]) -> List<Text> {
  exported = export.plain_text(sample_essay(notation, list))
  exported.lines()[1..]
    .filter(line => line is not ("" | "Notes" | "Bibliography"))
    .map(line => copy line)
}
