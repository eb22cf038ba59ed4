import ./sources { Kind, Source }

test "a title is shortened by itself, unless the student says how" {
  expect Source { title: "The Age of Capital: 1848–1875" }.shortened_title() == "Age of Capital"
  expect Source { title: "Theory" }.shortened_title() == "Theory"
  expect Source { title: "A" }.shortened_title() == "A"
  expect Source { title: "The Age", short_title: "The A." }.shortened_title() == "The A."
}

test "a first An is dropped even if it isn't an article" {
  expect Source { title: "An Lushan and the Tang" }.shortened_title() == "Lushan and the Tang"
}

test "a title isn't shortened at a colon between a pair of double marks" {
  (open, close) = each(("\"", "\""), ("“", "”"), ("„", "“"), ("\u{201f}", "”"), ("“", "\""))
  inside = each("Bread: A Right", "Bread: Rye: Why?", `The "Rye": A Right`, "On „Rye: Oats“", "A: ")
  main_title = "{each("", "On ", "Riot—", `"Oats" and `)}{open}{inside}{close}{each("", " Again")}"
  title = main_title + each("", " : A Reply", ` : A "Reply: Two"`)
  expect Kind.all.all(kind => Source { kind, title }.shortened_title() == main_title)
}

test "a title is still shortened at a colon that no pair of double marks is around" {
  for (title, short) in [
    (`"Bread": A "Right"`, `"Bread"`),
    ("„Brot“: Ein „Recht“", "„Brot“"),
    (`"Bread: A Right`, `"Bread`),
    (`"Bread: A "Right"`, `"Bread`),
    (`Bread: A Right"`, "Bread"),
    (`12" Loaves: 7" Rolls`, `12" Loaves`),
    ("«Pain: Un droit»", "«Pain"),
    ("‘Bread: A Right’", "‘Bread"),
  ] {
    expect Source { title }.shortened_title() == short
  }
}
