import system { FakeDisk, FakeLog }

with Fs, Disk, FileInfo, FileControl = FakeDisk.new(), Log = FakeLog.new()

const export_names: List<Text> = ["e.txt", "e.rtf"]

fn kept_exports() -> List<List<u8>> {
  Fs.files.filter_map((name, contents) => {
    is_export = export_names.any(ending => name.ends_with("-{ending}"))
    if name.starts_with("e.kept/") and is_export { copy contents } else { none }
  })
}

// Saves and exports an essay, and returns its exports.
fn exported_essay(notation: Str) -> ignorable List<List<u8>> {
  write_sample("e", notation)
  export_from_disk()
  [io.read("e.txt"), io.read("e.rtf")]
}

test "a lost essay is saved in a copy if its exports can't be marked" {
  exported_essay("A")
  var file = open("e").0
  io.remove("e")
  Fs.denied = ["e.exported"]
  file.save_sample("B")
  expect on_disk("e.copy") == "B" and not io.exists("e")
  expect file.copy_reason == :loss_not_recorded
}

test "a lost essay is saved in its place if the record's name is another file's or a folder's" {
  if each(true, false) { io.save("e.exported", "mine") } else { io.make_folders("e.exported") }
  before = copy Fs.files
  var file = open("e").0
  file.save_sample("A")
  expect on_disk("e") == "A" and Fs.files.get("e.exported") == before.get("e.exported")
}

test "a record from before losses were marked still tells which export is the program's own" {
  write_sample("e", "B")
  io.save("e.txt", "A\n")
  io.save("e.exported", `{"last_exported":{"txt":"N"}}`.replace("N", digest("A\n")))
  export_from_disk()
  expect io.read_text("e.txt") == "B\n" and kept_exports().is_empty()
}

test "whatever fails while a lost essay is saved and exported, its old exports end up kept" {
  exported_essay("early")
  var file = open("e").0
  last_copies = exported_essay("late")
  if each(true, false) { io.remove("e") } else { io.save("e", "") }
  if each(true, false) { file = open("e").0 }

  simulate(() => {
    file.save_sample("early") catch _ {}
    _ = file.export_sample("early") catch _ {}
  })

  // The next sitting knows only what's on the disk.
  file = open("e").0
  file.save_sample("next")
  file.export_sample("next")
  expect last_copies.all(contents => kept_exports().has(contents))
}

type LossStep =
  | open(Window)
  | save(Window, Draft)
  | export(Window, Draft)
  | export_from_disk
  // Another program does these.
  | remove
  | empty
  | restore(Draft)

test "an export of its own is kept just if the essay was found lost while that was there" (
  steps: List<LossStep>,
) {
  exported_essay("early")
  var files = [open("e").0, open("e").0]
  var last_copies = Set<Text>(), kept = List<List<u8>>()
  for step in steps.first_items(30) {
    before = copy Fs.files
    looks_at_essay = match step {
      :open(_) | :export_from_disk => true
      :save(window, _) | :export(window, _) => files[Int(window)].copy_reason is none
      :remove | :empty | :restore(_) => false
    }

    if looks_at_essay and (before.get("e")?.size else 0) == 0 { last_copies.extend(export_names) }
    match step {
      :open(window) => files[Int(window)] = open("e").0
      :save(window, draft) => files[Int(window)].save_sample(draft.name)
      :export(window, draft) => files[Int(window)].export_sample(draft.name)
      :export_from_disk if before.has("e") => export_from_disk()
      :export_from_disk => expect export_from_disk() fails io.Error { reason: :missing, .. }
      :remove => io.remove("e")
      :empty => io.save("e", "")
      :restore(draft) => write_sample("e", draft.name)
    }

    for name in export_names {
      replaced = before.get(name) else panic("nothing removes an export")
      if Fs.files.get(name) != replaced and last_copies.swap_remove(name) { kept.push(replaced) }
    }

    expect kept_exports().sorted() == kept.sorted()
  }
}
