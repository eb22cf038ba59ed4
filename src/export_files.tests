import file_details
import system { FakeDisk, FakeLog }
import ./samples { sample_essay, sample_file }

with Fs, Disk, FileInfo, FileControl = FakeDisk.new(), Log = FakeLog.new()

test "whatever fails, a window never exports over what another has exported" {
  var first = open("e").0
  first.save_sample("first")
  var second = open("e").0
  second.save_sample("second")
  second.export_sample("second")

  notation = each("first", "first, edited")
  paper = sample_essay(notation)
  simulate(() => {
    first.save_sample(notation) catch _ {}
    _ = first.export_sample(notation) catch _ {}
  })

  expect io.read_text("e.txt") == "second\n" and on_disk("e") == "second"
  first.export_sample(notation)
  expect first.copy_reason is not none and open(first.path).1 == paper
  expect io.read_text("{first.path}.txt") == export.plain_text(paper)
}

test "an export doesn't follow a link to a kept file, or to its own essay" {
  io.save("e", "")
  Fs.files["e.kept/1-e.txt"] = copy "mine".bytes
  file_details.make_symlink(each<Path>("e.kept/1-e.txt", "e"), "e.txt")
  expect export_from_disk() fails NameOfKeptFile(_) | NameOfEssay(_)
  expect io.read_text("e.kept/1-e.txt") == "mine" and io.read_text("e") == ""
}

test "without its record an export is kept, and another file of the record's name is left alone" {
  var file = open("e").0
  file.export_sample("A")
  other: Text? = each<Text?>(none, "", "mine", `{}`, sample_file("C"))
  if other is some(text) { io.save("e.exported", text) } else { io.remove("e.exported") }

  expect file.export_sample("B") == ["e.kept/1-e.txt", "e.kept/2-e.rtf"]
  expect io.read_text("e.kept/1-e.txt") == "A\n" and io.read_text("e.txt") == "B\n"
  if other is some(text) { expect io.read_text("e.exported") == text }
}
