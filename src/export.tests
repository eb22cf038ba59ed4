import json
import ./file_format
import ./rtf_reader { read_rtf }
import ./samples { bread, bread_sources, example, sample_essay }
import ./sources { Kind, Source }

test "plain text has the essay, its numbered notes and the sources that they cite" {
  paper = sample_essay("Riots[<b79>] had rules.[<b80>][]\n\n\n[See <a5>]So did sects.[<b>]\n")
  expect plain_text(paper) == """
    Riots[1] had rules.[2]

    [3]So did sects.[4]

    Notes

    1. E. P. Thompson, “The Moral Economy,” Past & Present 50 (1971): 79.
    2. Ibid., 80.
    3. See Christopher Hill, The World Turned Upside Down: Radical Ideas (London: Temple Smith, 1972), 5.
    4. Thompson, “Moral Economy.”

    Bibliography

    Hill, Christopher. The World Turned Upside Down: Radical Ideas. London: Temple Smith, 1972.
    Thompson, E. P. “The Moral Economy.” Past & Present 50 (1971): 76–136.

    """
}

test "there's no heading with nothing under it" {
  expect plain_text(sample_essay("")) == ""
  expect plain_text(sample_essay("A")) == "A\n"
  expect plain_text(sample_essay("A[b]")) == "A[1]\n\nNotes\n\n1. b\n"
  expect not rich_text(sample_essay("A[b]")).contains("Bibliography")
}

test "rich text has real footnotes and italic titles" {
  expect rich_text(sample_essay("Why?[<c3>][<c3>]")).lines()[1..] == [
    `\pard\plain\fs24\fi720\sl480\slmult1 Why?`
      + `{\super\chftn}{\footnote\pard\plain\fs20{\super\chftn} `
      + `E. H. Carr, {\i What Is History?} (1961), 3.}{\super ,}`
      + `{\super\chftn}{\footnote\pard\plain\fs20{\super\chftn} Ibid.}\par`,
    `\pard\plain\fs24\pagebb\qc\sa240{\b Bibliography}\par`,
    `\pard\plain\fs24\li720\fi-720\sa240 Carr, E. H. {\i What Is History?} 1961.\par}`,
  ]
}

test "nothing that's typed can act as an RTF command" {
  expect rtf_escaped(`{\b} é😀`) == `\{\\b\} \u233?\u-10179?\u-8704?`
}

test "whatever is typed in the essay, a note or a source reads back from the RTF" (typed: Text) {
  // Brackets belong to the notation, and underscores to the reader.
  text = "a{prose.clean_line(typed)}z".split_in(ascii_set("[]<>_")).join("-")
  source = Source { title: text, date: text }
  document = read_rtf(rich_text(sample_essay("{text}[{text} <a{text}>]", [source])))
  expect document.paragraphs[0] == "{text}[1]"
  expect document.footnotes == ["[1] {text} _{text}_ ({text}), {text}."]
  expect document.paragraphs[1..] == ["Bibliography", "_{text}_. {text}."]
}

test "plain text underlines a title and a heading, and sets in a quotation" {
  expect plain_text(sample_essay(bread, bread_sources)).cut_text("\n\nBibliography").0 == """
    Bread
    =====

    He wrote:

        Riots had rules.[1]

    So they did.

    Crowds[2]
    ---------

    Rudé agreed.[3]

    Notes

    1. E. P. Thompson, The Making of the English Working Class (London: Gollancz, 1963), 12.
    2. Ibid., 13.
    3. George Rudé, The Crowd in History (New York: Wiley, 1964), 5.
    """
}

test "an accent doesn't lengthen an underline, however it's typed" {
  name = each("Rudé", "Rude\u{301}")
  expect plain_text(sample_essay("# {name}")) == "{name}\n====\n"
}

test "blank paragraphs of any style are left out" {
  (padded, bare) = (sample_essay("# \nA\n>  \nB\n> C\n## \n\nD\n> "), sample_essay("A\nB\n> C\nD"))
  expect plain_text(padded) == plain_text(bare) and rich_text(padded) == rich_text(bare)
}

test "rich text has page numbers and each style's look, and its footnotes all look the same" {
  paper =
    sample_essay("# Bread[t] Riots\nHe wrote:\n> Riots[q] had rules.\nSo.\n## Crowds[h]!\nYes.[o]")
  (title, heading) =
    ("b fs24 keepn qc sl480 slmult1", "b fs24 keepn outlinelevel0 ql sl480 slmult1")
  (ordinary, quotation) = ("fi720 fs24 sl480 slmult1", "fs24 li720 sa240 sl240 slmult1")
  expect read_rtf(rich_text(paper)).looks == [
    ("#", "fs24 qr"),
    ("Bread1", title),
    ("1 t", "fs20"),
    (" Riots", title),
    ("He wrote:", ordinary),
    ("Riots2", quotation),
    ("2 q", "fs20"),
    (" had rules.", quotation),
    ("So.", "fs24 sl480 slmult1"),
    ("Crowds3", heading),
    ("3 h", "fs20"),
    ("!", heading),
    ("Yes.4", ordinary),
    ("4 o", "fs20"),
  ]
}

test "the example, which was saved before there were styles, has the same plain text as then" {
  expect plain_text(file_format.decode(example)) == """
    Food riots in eighteenth-century England were once explained as the simple reflex of hunger. Thompson argued instead that the crowd believed itself to be defending traditional rights.[1] He called that body of belief a moral economy.[2]

    The argument grew out of his earlier history of the working class, which set out to rescue its subjects from the condescension of posterity.[3] Others were then asking who had made up the crowd.[4]

    By the end of the French wars the older view of the market had few defenders left in authority.[5]

    Notes

    1. E. P. Thompson, “The Moral Economy of the English Crowd in the Eighteenth Century,” Past & Present 50 (1971): 78.
    2. Ibid., 79.
    3. E. P. Thompson, The Making of the English Working Class (London: Gollancz, 1963), 12.
    4. See George Rudé, The Crowd in History (New York: Wiley, 1964); and compare Thompson, Making, chap. 3.
    5. Thompson, “Moral Economy,” 129–31.

    Bibliography

    Rudé, George. The Crowd in History. New York: Wiley, 1964.
    Thompson, E. P. The Making of the English Working Class. London: Gollancz, 1963.
    Thompson, E. P. “The Moral Economy of the English Crowd in the Eighteenth Century.” Past & Present 50 (1971): 76–136.

    """
}

test "italics are in the rich text and not the plain text, and never reach into a citation" {
  notation = "The _mob_[<a>_, cf._ <b>_._][<b>][_Cf. _<b>_. So._ <b>]"
  list = [Source { kind: :document, title: `On "Rye"` }, Source { title: "Bread" }]
  paper = sample_essay(notation, list)
  expect plain_text(paper) == plain_text(sample_essay(notation.replace("_", ""), list))

  document = read_rtf(rich_text(paper))
  expect document.paragraphs[0] == "The _mob_[1][,][2][,][3]"
  expect document.footnotes[0] == "[1] “On ‘Rye_,_’”_ cf._ _Bread._"
  expect document.footnotes[2] == "[3] _Cf. _ibid._ So._ Ibid."
}

fn both_exports(notation: Str) -> (Text, Text) {
  paper = sample_essay(notation)
  (plain_text(paper), rich_text(paper))
}

test "an empty note leaves no trace, and the text around it stays as typed" {
  empty = each("[]", "[  ]", "[_ _]", "[\u{a0}]", "[][ ]")
  notation =
    each("A*", "*A", "A * B *", "_A_*_B_", "A*[b]", "A[b]*", "A[b]*[c]", "# A * ", "## e*\u{301}")
  expect both_exports(notation.replace("*", empty)) == both_exports(notation.replace("*", ""))
}

test "an essay whose notes are all empty has no section for them" {
  expect plain_text(sample_essay("## Crowds[]")) == "Crowds\n------\n"
  expect both_exports("[] [ ]") == both_exports("")
}

test "a paragraph of only spaces and empty notes is blank, so it's no break after a quotation" {
  blank = each("[]", " [] [ ]", "## []")
  paper = sample_essay("> Riots had rules.\n{blank}\nSo they did.")
  expect plain_text(paper) == "    Riots had rules.\n\nSo they did.\n"
  document = read_rtf(rich_text(paper))
  expect document.paragraphs == ["Riots had rules.", "So they did."]
  expect document.looks.last() == ("So they did.", "fs24 sl480 slmult1")

  expect both_exports("A\n> []\nB") == both_exports("A\nB")
}

test "a note of just a mark isn't empty" {
  paper = sample_essay("Bread rose.[?]")
  expect plain_text(paper) == "Bread rose.[1]\n\nNotes\n\n1. ?\n"
  expect read_rtf(rich_text(paper)).footnotes == ["[1] ?"]
}

test "the notes after an empty one are renumbered, and worded as on the screen" {
  paper = sample_essay("A[] b[<c1>]\n[]\n## C[<c2>][ ][<c3>]")
  expect plain_text(paper).cut_text("\n\nBibliography").0 == """
    A b[1]

    C[2][3]
    -------

    Notes

    1. E. H. Carr, What Is History? (1961), 1.
    2. Carr, What Is History?, 2.
    3. Carr, What Is History?, 3.
    """

  document = read_rtf(rich_text(paper))
  expect document.paragraphs[..2] == ["A b[1]", "C[2][,][3]"]
  expect document.footnotes[1] == "[2] Carr, _What Is History?_, 2."
}

// Returns an essay with this text in every kind of paragraph, in notes, in pages and in every
// field.
fn everywhere(text: Str, kind: Kind) -> Essay {
  source = Source {
    kind,
    authors: "@,",
    title: "@",
    short_title: "@",
    found_in: "@",
    editors: "@,",
    volume: "@",
    place: "@",
    publisher: "@",
    date: "@",
    pages: "@",
  }

  saved =
    file_format.encode(sample_essay("# %\n## %[@ _@_ <a@>]\n> %[<a@@>]\n% _%_[@][<a@>]", [source]))
  quoted = json.encode(text)
  escaped = quoted[1..quoted.size - 1]

  // In a paragraph, a line break would start another.
  file_format.decode(saved.replace("@", escaped).replace("%", escaped.replace(`\n`, `\r`)))
}

test "wherever it is, each control character but a tab is exported as one space" {
  kind = each(Kind.all)
  spaced = everywhere("a  z", kind)
  for code in 0..=159 {
    if code is 9 | 32..=126 { continue }
    c = Char(u8(code))
    paper = everywhere("a{c}{c}z", kind)
    expect plain_text(paper) == plain_text(spaced)

    // A line break is never italic, so nor is its space in the first note.
    in_note = if c == '\n' { `{\i a}  {\i z}` } else { `{\i a  z}` }
    expect rich_text(paper) == rich_text(spaced).replace(`} a  z {\i a  z}`, "} a  z {in_note}")
  }
}

test "a line break in the essay's text still starts a paragraph, and a tab stays" {
  paper = file_format.decode(`{"paragraphs":[[{"text":"A\nB\tC"}]],"sources":[]}`)
  expect plain_text(paper) == "A\n\nB\tC\n"
  expect read_rtf(rich_text(paper)).paragraphs == ["A", "B\tC"]
}

test "whatever a hand-edited file has, its exports have no control characters or extra lines" (
  typed: Text,
) {
  paper = everywhere("a{typed}z", :chapter)
  exported = plain_text(paper)
  expect exported.count("\n") == plain_text(everywhere("az", :chapter)).count("\n")

  document = read_rtf(rich_text(paper))
  for line in exported.split('\n').map(line => copy line)
      + document.paragraphs
      + document.footnotes {
    expect line.chars.all(c => Int(c) is 9 | 32..=126 | 160..=0x10ffff)
  }
}

test "a note of just a control character is still exported, and a heading's line fits its spaces" {
  paper = sample_essay("## a\x1b\u{301}[\x1b]")
  expect plain_text(paper) == "a \u{301}[1]\n-----\n\nNotes\n\n1.\n"
  expect read_rtf(rich_text(paper)).footnotes == ["[1]  "] and paper.empty_note_count() == 0
}
