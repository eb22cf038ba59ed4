import ./samples { sample_essay }

test "plain text has the essay, its numbered notes and the sources that they cite" {
  paper = sample_essay("Riots[<b79>] had rules.[<b80>][]\n\n\n[See <a5>]So did sects.[<b>]\n")
  expect plain_text(paper) == """
    Riots[1] had rules.[2][3]

    [4]So did sects.[5]

    Notes

    1. E. P. Thompson, “The Moral Economy,” Past & Present 50 (1971): 79.
    2. Ibid., 80.
    3.
    4. See Christopher Hill, The World Turned Upside Down: Radical Ideas (London: Temple Smith, 1972), 5.
    5. Thompson, “Moral Economy.”

    Bibliography

    Hill, Christopher. The World Turned Upside Down: Radical Ideas. London: Temple Smith, 1972.
    Thompson, E. P. “The Moral Economy.” Past & Present 50 (1971): 76–136.

    """
}

test "there's no heading with nothing under it" {
  expect plain_text(sample_essay("")) == ""
  expect plain_text(sample_essay("A")) == "A\n"
  expect plain_text(sample_essay("A[b]")) == "A[1]\n\nNotes\n\n1. b\n"
  expect not rich_text(sample_essay("A[b]")).contains("Bibliography")
}

test "rich text has real footnotes and italic titles" {
  expect rich_text(sample_essay("Why?[<c3>][<c3>]")).lines()[1..] == [
    `\pard\plain\fs24\fi720\sl480\slmult1 Why?`
      + `{\super\chftn}{\footnote\pard\plain\fs20{\super\chftn} `
      + `E. H. Carr, {\i What Is History?} (1961), 3.}{\super ,}`
      + `{\super\chftn}{\footnote\pard\plain\fs20{\super\chftn} Ibid.}\par`,
    `\pard\plain\fs24\pagebb\qc\sa240{\b Bibliography}\par`,
    `\pard\plain\fs24\li720\fi-720\sa240 Carr, E. H. {\i What Is History}{\i ?} 1961.\par}`,
  ]
}

test "nothing that's typed can act as an RTF command" {
  expect rtf_escaped(`{\b} é😀`) == `\{\\b\} \u233?\u-10179?\u-8704?`
}
