import file_details
import system { FakeDisk, FakeLog }

with Fs, Disk, FileInfo, FileControl = FakeDisk.new(), Log = FakeLog.new()

fn others_can_read(name: Str) -> Bool {
  path = Path.inside(".", name) else panic("it's in the working folder")
  metadata = file_details.metadata(path, follow: true) else panic("it exists")
  (metadata.mode & 0o044) != 0
}

test "an essay that's made private while it's open has private exports from then on" {
  var file = open("e").0
  file.save_sample("A")
  file.export_sample("A")
  file_details.chmod("e", each(0o600, 0o400))
  file.export_sample("A")
  expect not Fs.files.keys().any(name => others_can_read(name))
}

test "a private file is kept privately, even beside an essay that isn't" {
  io.save_private("e.txt", "mine")
  var file = open("e").0
  expect file.export_sample("A") == ["e.kept/1-e.txt"]
  expect not others_can_read("e.kept/1-e.txt")
}

type PrivacyStep =
  | save(Draft)
  | export(Draft)
  // Another program does these, and what it writes is readable by all.
  | remove
  | replace
  | replace_export

test "whatever is written from an essay is private just if the essay was" (
  steps: List<PrivacyStep>,
  is_private: Bool,
) {
  write_sample("e", "A")
  if is_private { file_details.chmod("e", 0o600) }
  var file = open("e").0
  for step in steps.first_items(20) {
    before = copy Fs.files
    match step {
      :save(draft) => file.save_sample(draft.name)
      :export(draft) => file.export_sample(draft.name)
      :remove | :replace | :replace_export => {
        path: Path = if step is :replace_export { "{file.path}.txt" } else { file.path }
        io.remove(path)
        if step is not :remove { io.save(path, "theirs") }
        continue
      }
    }

    for name, contents in copy Fs.files {
      if before.get(name) != contents { expect others_can_read(name) != is_private }
    }
  }
}
