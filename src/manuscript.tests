import ./rtf_reader { read_rtf }
import ./samples { sample_essay }

fn plain_and_rich(notation: Str) -> (Text, Text) {
  paper = sample_essay(notation)
  (plain_text(paper), rich_text(paper))
}

test "blank paragraphs of any style are left out" {
  (padded, bare) = (sample_essay("# \nA\n>  \nB\n> C\n## \n\nD\n> "), sample_essay("A\nB\n> C\nD"))
  expect plain_text(padded) == plain_text(bare) and rich_text(padded) == rich_text(bare)
}

test "an empty note leaves no trace, and the text around it stays as typed" {
  empty = each("[]", "[  ]", "[_ _]", "[\u{a0}]", "[][ ]")
  notation =
    each("A*", "*A", "A * B *", "_A_*_B_", "A*[b]", "A[b]*", "A[b]*[c]", "# A * ", "## e*\u{301}")
  expect plain_and_rich(notation.replace("*", empty)) == plain_and_rich(notation.replace("*", ""))
}

test "an essay whose notes are all empty has no section for them" {
  expect plain_text(sample_essay("## Crowds[]")) == "Crowds\n------\n"
  expect plain_and_rich("[] [ ]") == plain_and_rich("")
}

test "a paragraph of only spaces and empty notes is blank, so it's no break after a quotation" {
  blank = each("[]", " [] [ ]", "## []")
  paper = sample_essay("> Riots had rules.\n{blank}\nSo they did.")
  expect plain_text(paper) == "    Riots had rules.\n\nSo they did.\n"
  document = read_rtf(rich_text(paper))
  expect document.paragraphs == ["Riots had rules.", "So they did."]
  expect document.looks.last() == ("So they did.", "fs24 sl480 slmult1")

  expect plain_and_rich("A\n> []\nB") == plain_and_rich("A\nB")
}

test "a note of just a mark isn't empty" {
  paper = sample_essay("Bread rose.[?]")
  expect plain_text(paper) == "Bread rose.[1]\n\nNotes\n\n1. ?\n"
  expect read_rtf(rich_text(paper)).footnotes == ["[1] ?"]
}

test "the notes after an empty one are renumbered, and worded as on the screen" {
  paper = sample_essay("A[] b[<c1>]\n[]\n## C[<c2>][ ][<c3>]")
  expect plain_text(paper).cut_text("\n\nBibliography").0 == """
    A b[1]

    C[2][3]
    -------

    Notes

    1. E. H. Carr, What Is History? (1961), 1.
    2. Carr, What Is History?, 2.
    3. Carr, What Is History?, 3.
    """

  document = read_rtf(rich_text(paper))
  expect document.paragraphs[..2] == ["A b[1]", "C[2][,][3]"]
  expect document.footnotes[1] == "[2] Carr, _What Is History?_, 2."
}
