test "a removed source is listed again if a citation of it comes back" {
  var library = Library.new()
  kept = library.add(Source { title: "Kept" })
  removed = library.add(Source { title: "Removed" })
  library.remove(removed)
  expect library.listed(Set()) == [kept]
  expect library.listed(Set.of([removed])) == [kept, removed]
}
