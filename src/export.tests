// Control characters, which both formats print as spaces.
import json
import ./file_format
import ./rtf_reader { read_rtf }
import ./samples { sample_essay }
import ./sources { Kind, Source }

// Returns an essay with this text in every kind of paragraph, in notes, in pages and in every
// field.
fn everywhere(text: Str, kind: Kind) -> Essay {
  source = Source {
    kind,
    authors: "@,",
    title: "@",
    short_title: "@",
    found_in: "@",
    editors: "@,",
    volume: "@",
    place: "@",
    publisher: "@",
    date: "@",
    pages: "@",
  }

  saved =
    file_format.encode(sample_essay("# %\n## %[@ _@_ <a@>]\n> %[<a@@>]\n% _%_[@][<a@>]", [source]))
  quoted = json.encode(text)
  escaped = quoted[1..quoted.size - 1]

  // In a paragraph, a line break would start another.
  file_format.decode(saved.replace("@", escaped).replace("%", escaped.replace(`\n`, `\r`)))
}

test "wherever it is, each control character but a tab is exported as one space" {
  kind = each(Kind.all)
  spaced = everywhere("a  z", kind)
  for code in 0..=159 {
    if code is 9 | 32..=126 { continue }
    c = Char(u8(code))
    paper = everywhere("a{c}{c}z", kind)
    expect plain_text(paper) == plain_text(spaced)

    // A line break is never italic, so nor is its space in the first note.
    in_note = if c == '\n' { `{\i a}  {\i z}` } else { `{\i a  z}` }
    expect rich_text(paper) == rich_text(spaced).replace(`} a  z {\i a  z}`, "} a  z {in_note}")
  }
}

test "a line break in the essay's text still starts a paragraph, and a tab stays" {
  paper = file_format.decode(`{"paragraphs":[[{"text":"A\nB\tC"}]],"sources":[]}`)
  expect plain_text(paper) == "A\n\nB\tC\n"
  expect read_rtf(rich_text(paper)).paragraphs == ["A", "B\tC"]
}

test "whatever a hand-edited file has, its exports have no control characters or extra lines" (
  typed: Text,
) {
  paper = everywhere("a{typed}z", :chapter)
  exported = plain_text(paper)
  expect exported.count("\n") == plain_text(everywhere("az", :chapter)).count("\n")

  document = read_rtf(rich_text(paper))
  for line in exported.split('\n').map(line => copy line)
      + document.paragraphs
      + document.footnotes {
    expect line.chars.all(c => Int(c) is 9 | 32..=126 | 160..=0x10ffff)
  }
}

test "a note of just a control character is still exported, and a heading's line fits its spaces" {
  paper = sample_essay("## a\x1b\u{301}[\x1b]")
  expect plain_text(paper) == "a \u{301}[1]\n-----\n\nNotes\n\n1.\n"
  expect read_rtf(rich_text(paper)).footnotes == ["[1]  "] and paper.empty_note_count() == 0
}
