import ./rtf_reader { read_rtf }
import ./samples { sample_essay }
import ./sources { Source }

test "rich text has real footnotes and italic titles" {
  expect rich_text(sample_essay("Why?[<c3>][<c3>]")).lines()[1..] == [
    `\pard\plain\fs24\fi720\sl480\slmult1 Why?`
      + `{\super\chftn}{\footnote\pard\plain\fs20{\super\chftn} `
      + `E. H. Carr, {\i What Is History?} (1961), 3.}{\super ,}`
      + `{\super\chftn}{\footnote\pard\plain\fs20{\super\chftn} Ibid.}\par`,
    `\pard\plain\fs24\pagebb\qc\sa240{\b Bibliography}\par`,
    `\pard\plain\fs24\li720\fi-720\sa240 Carr, E. H. {\i What Is History?} 1961.\par}`,
  ]
}

test "rich text has page numbers and each style's look, and its footnotes all look the same" {
  paper =
    sample_essay("# Bread[t] Riots\nHe wrote:\n> Riots[q] had rules.\nSo.\n## Crowds[h]!\nYes.[o]")
  (title, heading) =
    ("b fs24 keepn qc sl480 slmult1", "b fs24 keepn outlinelevel0 ql sl480 slmult1")
  (ordinary, quotation) = ("fi720 fs24 sl480 slmult1", "fs24 li720 sa240 sl240 slmult1")
  expect read_rtf(rich_text(paper)).looks == [
    ("#", "fs24 qr"),
    ("Bread1", title),
    ("1 t", "fs20"),
    (" Riots", title),
    ("He wrote:", ordinary),
    ("Riots2", quotation),
    ("2 q", "fs20"),
    (" had rules.", quotation),
    ("So.", "fs24 sl480 slmult1"),
    ("Crowds3", heading),
    ("3 h", "fs20"),
    ("!", heading),
    ("Yes.4", ordinary),
    ("4 o", "fs20"),
  ]
}

test "italics are in the rich text and not the plain text, and never reach into a citation" {
  notation = "The _mob_[<a>_, cf._ <b>_._][<b>][_Cf. _<b>_. So._ <b>]"
  list = [Source { kind: :document, title: `On "Rye"` }, Source { title: "Bread" }]
  paper = sample_essay(notation, list)
  expect plain_text(paper) == plain_text(sample_essay(notation.replace("_", ""), list))

  document = read_rtf(rich_text(paper))
  expect document.paragraphs[0] == "The _mob_[1][,][2][,][3]"
  expect document.footnotes[0] == "[1] “On ‘Rye_,_’”_ cf._ _Bread._"
  expect document.footnotes[2] == "[3] _Cf. _ibid._ So._ Ibid."
}

test "nothing that's typed can act as an RTF command" {
  expect rtf_escaped(`{\b} é😀`) == `\{\\b\} \u233?\u-10179?\u-8704?`
}

test "whatever is typed in the essay, a note or a source reads back from the RTF" (typed: Text) {
  // Brackets belong to the notation, and underscores to the reader.
  text = "a{prose.clean_line(typed)}z".split_in(ascii_set("[]<>_")).join("-")
  source = Source { title: text, date: text }
  document = read_rtf(rich_text(sample_essay("{text}[{text} <a{text}>]", [source])))
  expect document.paragraphs[0] == "{text}[1]"
  expect document.footnotes == ["[1] {text} _{text}_ ({text}), {text}."]
  expect document.paragraphs[1..] == ["Bibliography", "_{text}_. {text}."]
}
