test "a name can be typed either way round" {
  expect parse_names(each("E. P. Thompson", " Thompson,E. P. ;"))
    == [Name { surname: "Thompson", given: "E. P." }]
  expect parse_names("Herodotus; Bank of England,; de Vries, Jan").map(name => name.surname)
    == ["Herodotus", "Bank of England", "de Vries"]
  expect parse_names(each("", " ; ", ",")).is_empty()
}

test "only a separate Jr or Sr at the end of a name is a suffix" {
  last_word = each("III", "Junior", "jr.", "JR", "Jr..", "McJr.", "Sra.")
  expect parse_names("Al Ash {last_word}") == [Name { surname: last_word, given: "Al Ash" }]
  expect parse_names("Sr. Ann Lee; Lee Jr., Bo; Cy Lee Jr.,; Jr.") == [
    Name { surname: "Lee", given: "Sr. Ann" },
    Name { surname: "Lee Jr.", given: "Bo" },
    Name { surname: "Cy Lee Jr." },
    Name { surname: "Jr." },
  ]
}
