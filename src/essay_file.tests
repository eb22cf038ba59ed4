import file_details
import json
import system { FakeDisk, FakeLog }
import ./samples { notation_of, sample_essay, sample_file }

with Fs, Disk, FileInfo, FileControl = FakeDisk.new(), Log = FakeLog.new()

fn on_disk(path: Path) -> Text { notation_of(open(path).1.body) }

// Writes an essay as another program would.
fn write_sample(path: Path, notation: Str) { io.save(path, sample_file(notation)) }

fn EssayFile.save_sample(edit self, notation: Str) { @save(sample_essay(notation)) }

// Returns the paths of the files that were kept.
fn EssayFile.export_sample(edit self, notation: Str) -> ignorable List<Text> {
  var kept = List<Path>()
  @export(sample_essay(notation), edit kept)
  kept.map(path => path.display())
}

// There are few of each, so that a window often has nothing new to save.
type Window = first | second
type Draft = early | late

fn export_from_disk() {
  var kept = List<Path>()
  _ = export_saved("e", edit kept)
}

test "an essay is made at its first save, and opens again" {
  var (file, paper) = open("e")
  expect paper.reachable().is_empty() and not file.holds(paper) and not Fs.files.has("e")
  for notation in ["A", "A[<b1>]"] {
    file.save_sample(notation)
    expect open("e").1 == sample_essay(notation) and file.holds(sample_essay(notation))
  }
}

test "a window never saves over what another has saved" {
  var first = open("e").0, second = open("e").0, third = open("e").0
  for round in 0..2 {
    first.save_sample("first {round}")
    second.save_sample("second {round}")
    third.save_sample("third {round}")
  }

  expect [on_disk("e"), on_disk("e.copy"), on_disk("e.copy.copy")]
    == ["first 1", "second 1", "third 1"]
  expect second.copy_reason == :changed_elsewhere and first.copy_reason is none
}

test "whatever fails, a window never exports over what another has exported" {
  var first = open("e").0
  first.save_sample("first")
  var second = open("e").0
  second.save_sample("second")
  second.export_sample("second")

  notation = each("first", "first, edited")
  paper = sample_essay(notation)
  simulate(() => {
    first.save_sample(notation) catch _ {}
    _ = first.export_sample(notation) catch _ {}
  })

  expect io.read_text("e.txt") == "second\n" and on_disk("e") == "second"
  first.export_sample(notation)
  expect first.copy_reason is not none and open(first.path).1 == paper
  expect io.read_text("{first.path}.txt") == export.plain_text(paper)
}

test "a file that was deleted meanwhile is made again" {
  var file = open("e").0
  file.save_sample("A")
  io.remove("e")
  file.save_sample("B")
  expect on_disk("e") == "B"
}

test "a failed save leaves a whole essay, and isn't mistaken for someone else's" {
  var file = open("e").0
  file.save_sample("A")
  simulate(() => {
    for notation in ["B", "C"] {
      file.save_sample(notation) catch _ {}
    }
  })

  expect on_disk("e") is "A" | "B" | "C"

  // Going back to what was saved before has to be saved too.
  file.save_sample("A")
  expect on_disk("e") == "A" and file.copy_reason is none
}

type Step =
  | save(Window, Draft)
  | export(Window, Draft)
  | reopen(Window)
  // Another program does these to the window's file.
  | remove(Window)
  | replace(Window, Draft?)

fn essays_on_disk() -> Map<Text, Essay> {
  var essays = Map<Text, Essay>()
  for name, contents in Fs.files {
    paper = file_format.decode(contents) catch _ { continue }
    if not contents.is_empty() { essays[name] = paper }
  }

  essays
}

test "whatever happens to the files, a save leaves the essay on disk, and harms no other" (
  steps: List<Step>,
) {
  var files = [open("e").0, open(each<Path>("e", "e.copy", "e.txt", "e.rtf", "e.copy.txt")).0]

  // What each window last read from its file or wrote to it, which is all that it may replace.
  var known: List<Essay?> = [none, none]
  for step in steps.first_items(20) {
    match step {
      :save(window, draft) | :export(window, draft) => {
        edit file = files[Int(window)]
        own = file.path.display()
        others = essays_on_disk()
        paper = sample_essay(draft.name)
        file.save_sample(draft.name)
        expect open(file.path).1 == paper

        if step is :export(_, _) {
          is_name_taken = ["txt", "rtf"].any(end => others.has("{file.path.display()}.{end}"))
          is_exported = {
            file.export_sample(draft.name)
            true
          } catch _ {
            false
          }

          expect is_exported or is_name_taken
        }

        for name, other in others {
          if name != own or other != known[Int(window)] {
            expect essays_on_disk().get(name) == other
          }
        }

        known[Int(window)] = paper
      }
      :reopen(window) => {
        // An export may have taken the name while it was free.
        reopened = open(files[Int(window)].path) catch json.Error(_) { continue }
        (files[Int(window)], known[Int(window)]) = reopened
      }
      :remove(window) => io.remove(files[Int(window)].path)
      :replace(window, draft) => {
        contents = draft.map(other => sample_file(other.name)) else ""
        io.save(files[Int(window)].path, contents)
      }
    }
  }
}

test "a kept file's number follows the highest there, however long that is" {
  expect next_number(["notes", "-e", "7", "7b-e"]).decimal() == "1"
  expect next_number(["010-e.txt", "9-e", "2-my-essay"]).decimal() == "11"
  expect next_number(["99999999999999999999-e"]).decimal() == "100000000000000000000"
}

test "without its record an export is kept, and another file of the record's name is left alone" {
  var file = open("e").0
  file.export_sample("A")
  other: Text? = each<Text?>(none, "", "mine", `{}`, sample_file("C"))
  if other is some(text) { io.save("e.exported", text) } else { io.remove("e.exported") }

  expect file.export_sample("B") == ["e.kept/1-e.txt", "e.kept/2-e.rtf"]
  expect io.read_text("e.kept/1-e.txt") == "A\n" and io.read_text("e.txt") == "B\n"
  if other is some(text) { expect io.read_text("e.exported") == text }
}

test "a backup that failed along with its save is tried again, and otherwise isn't" {
  write_sample("e", "A")
  var file = open("e").0
  Fs.free_bytes = 0
  expect file.save_sample("B") fails io.Error { reason: :full, .. }
  Fs.free_bytes = 1_000_000
  file.save_sample("B")
  expect on_disk("e.kept/1-e") == "A" and file.backup_error is none

  file = open("e").0
  Fs.denied = ["e.kept"]
  file.save_sample("C")
  Fs.denied = []
  file.save_sample("D")
  expect io.list_names("e.kept") == ["1-e"] and file.backup_error is not none
}

test "a window that saves a copy doesn't keep what another window has kept" {
  write_sample("e", "A")
  var first = open("e").0, second = open("e").0
  first.save_sample("B")
  second.save_sample("C")
  expect io.list_names("e.kept") == ["1-e"] and on_disk("e.kept/1-e") == "A"
}

fn others_can_read(name: Str) -> Bool {
  path = Path.inside(".", name) else panic("it's in the working folder")
  metadata = file_details.metadata(path, follow: true) else panic("it exists")
  (metadata.mode & 0o044) != 0
}

type PrivacyStep =
  | save(Draft)
  | export(Draft)
  // Another program does these, and what it writes is readable by all.
  | remove
  | replace
  | replace_export

test "whatever is written from an essay is private just if the essay was" (
  steps: List<PrivacyStep>,
  is_private: Bool,
) {
  write_sample("e", "A")
  if is_private { file_details.chmod("e", 0o600) }
  var file = open("e").0
  for step in steps.first_items(20) {
    before = copy Fs.files
    match step {
      :save(draft) => file.save_sample(draft.name)
      :export(draft) => file.export_sample(draft.name)
      :remove | :replace | :replace_export => {
        path: Path = if step is :replace_export { "{file.path}.txt" } else { file.path }
        io.remove(path)
        if step is not :remove { io.save(path, "theirs") }
        continue
      }
    }

    for name, contents in copy Fs.files {
      if before.get(name) != contents { expect others_can_read(name) != is_private }
    }
  }
}

test "an essay that's made private while it's open has private exports from then on" {
  var file = open("e").0
  file.save_sample("A")
  file.export_sample("A")
  file_details.chmod("e", each(0o600, 0o400))
  file.export_sample("A")
  expect not Fs.files.keys().any(name => others_can_read(name))
}

test "a private file is kept privately, even beside an essay that isn't" {
  io.save_private("e.txt", "mine")
  var file = open("e").0
  expect file.export_sample("A") == ["e.kept/1-e.txt"]
  expect not others_can_read("e.kept/1-e.txt")
}

test "an export doesn't follow a link to a kept file, or to its own essay" {
  io.save("e", "")
  Fs.files["e.kept/1-e.txt"] = copy "mine".bytes
  file_details.make_symlink(each<Path>("e.kept/1-e.txt", "e"), "e.txt")
  expect export_from_disk() fails NameOfKeptFile(_) | NameOfEssay(_)
  expect io.read_text("e.kept/1-e.txt") == "mine" and io.read_text("e") == ""
}

test "a file is a kept one if its name begins with a number, and its folder's ends in .kept" {
  (path, is_kept) = each<(Path, Bool)>(
    ("e.kept/12-e", true),
    ("e.kept/1-e.rtf", true),
    ("e.txt.kept/1-e.txt", true),
    ("1-e", false),
    ("e.kept/e", false),
    ("e.kept/1-e.copy", true),
    ("the.kept/1-e", true),
    ("e.kept/-e", false),
    ("e.kept/1b-e", false),
    ("e.kept/12", false),
    ("e.kept/in/1-e", false),
    ("e.kept.old/1-e", false),
  )

  Fs.files[path.display()] = []
  expect is_kept_file(path) == is_kept
}

const export_names: List<Text> = ["e.txt", "e.rtf"]

fn kept_exports() -> List<List<u8>> {
  Fs.files.filter_map((name, contents) => {
    is_export = export_names.any(ending => name.ends_with("-{ending}"))
    if name.starts_with("e.kept/") and is_export { copy contents } else { none }
  })
}

// Saves and exports an essay, and returns its exports.
fn exported_essay(notation: Str) -> ignorable List<List<u8>> {
  write_sample("e", notation)
  export_from_disk()
  [io.read("e.txt"), io.read("e.rtf")]
}

type LossStep =
  | open(Window)
  | save(Window, Draft)
  | export(Window, Draft)
  | export_from_disk
  // Another program does these.
  | remove
  | empty
  | restore(Draft)

test "an export of its own is kept just if the essay was found lost while that was there" (
  steps: List<LossStep>,
) {
  exported_essay("early")
  var files = [open("e").0, open("e").0]
  var last_copies = Set<Text>(), kept = List<List<u8>>()
  for step in steps.first_items(30) {
    before = copy Fs.files
    looks_at_essay = match step {
      :open(_) | :export_from_disk => true
      :save(window, _) | :export(window, _) => files[Int(window)].copy_reason is none
      :remove | :empty | :restore(_) => false
    }

    if looks_at_essay and (before.get("e")?.size else 0) == 0 { last_copies.extend(export_names) }
    match step {
      :open(window) => files[Int(window)] = open("e").0
      :save(window, draft) => files[Int(window)].save_sample(draft.name)
      :export(window, draft) => files[Int(window)].export_sample(draft.name)
      :export_from_disk if before.has("e") => export_from_disk()
      :export_from_disk => expect export_from_disk() fails io.Error { reason: :missing, .. }
      :remove => io.remove("e")
      :empty => io.save("e", "")
      :restore(draft) => write_sample("e", draft.name)
    }

    for name in export_names {
      replaced = before.get(name) else panic("nothing removes an export")
      if Fs.files.get(name) != replaced and last_copies.swap_remove(name) { kept.push(replaced) }
    }

    expect kept_exports().sorted() == kept.sorted()
  }
}

test "whatever fails while a lost essay is saved and exported, its old exports end up kept" {
  exported_essay("early")
  var file = open("e").0
  last_copies = exported_essay("late")
  if each(true, false) { io.remove("e") } else { io.save("e", "") }
  if each(true, false) { file = open("e").0 }

  simulate(() => {
    file.save_sample("early") catch _ {}
    _ = file.export_sample("early") catch _ {}
  })

  // The next sitting knows only what's on the disk.
  file = open("e").0
  file.save_sample("next")
  file.export_sample("next")
  expect last_copies.all(contents => kept_exports().has(contents))
}

test "a record from before losses were marked still tells which export is the program's own" {
  write_sample("e", "B")
  io.save("e.txt", "A\n")
  io.save("e.exported", `{"last_exported":{"txt":"N"}}`.replace("N", digest("A\n")))
  export_from_disk()
  expect io.read_text("e.txt") == "B\n" and kept_exports().is_empty()
}

test "a lost essay is saved in a copy if its exports can't be marked" {
  exported_essay("A")
  var file = open("e").0
  io.remove("e")
  Fs.denied = ["e.exported"]
  file.save_sample("B")
  expect on_disk("e.copy") == "B" and not io.exists("e")
  expect file.copy_reason == :loss_not_recorded
}

test "a lost essay is saved in its place if the record's name is another file's or a folder's" {
  if each(true, false) { io.save("e.exported", "mine") } else { io.make_folders("e.exported") }
  before = copy Fs.files
  var file = open("e").0
  file.save_sample("A")
  expect on_disk("e") == "A" and Fs.files.get("e.exported") == before.get("e.exported")
}

// How the student comes to a folder of kept files, and where that really is by then.
table Route     | real: Str {
  renamed       | "final.kept"
  linked        | "backups"
  link_to_it    | "final.kept"
  extra_slashes | "backups"
  down_and_up   | "backups"
}

fn Route.path(self, name: Str) -> Path {
  match self {
    :renamed => "final.kept/{name}"
    :linked => "linked.kept/{name}"
    :link_to_it => "shortcut/{name}"
    :extra_slashes => "linked.kept/.//{name}"
    :down_and_up => "linked.kept/in/../{name}"
  }
}

// Each number chooses one of the folder's files.
type KeptStep =
  | open(u8)
  // Opens the name that the file would be an export of.
  | open_without_ending(u8)
  | save(Draft)
  | export(Draft)

test "however its folder is reached, no file that was kept is replaced, and work there is saved" (
  route: Route,
  steps: List<KeptStep>,
) {
  // This keeps an essay and its exports.
  essay_path = each<Path>("e", "e.copy")
  write_sample(essay_path, "early")
  var file = open(essay_path).0
  file.export_sample("early")
  io.remove(essay_path)
  file.save_sample("late")
  file.export_sample("late")

  io.make_folders("{essay_path}.kept/in")
  io.rename("{essay_path}.kept", "./{route.real}")
  file_details.make_symlink("backups", "linked.kept")
  file_details.make_symlink("final.kept", "shortcut")
  kept = Fs.files.entry_list().filter(entry => entry.key.starts_with("{route.real}/"))
  expect kept.size == 3

  file = open(route.path("1-{essay_path.display()}")).0
  for step in steps.first_items(20) {
    names = io.list_names("./{route.real}").filter(name => name.has('-'))
    match step {
      :open(choice) | :open_without_ending(choice) => {
        name = names[Int(choice) % names.size]
        path = route.path(if step is :open(_) { name[..] } else { name.cut_last('.').0 })
        if io.stat(path)?.kind == :folder { continue }
        file = open(path).0 catch json.Error(_) { continue }
      }
      :save(draft) | :export(draft) => {
        file.save_sample(draft.name)
        expect open(file.path).1 == sample_essay(draft.name)
        if step is :export(_) {
          _ = file.export_sample(draft.name) catch NameOfKeptFile(_) {}
        }
      }
    }

    expect kept.all(entry => Fs.files.get(entry.key) == entry.value)
  }
}

test "a save doesn't follow a link to a kept file that has taken the essay's place" {
  write_sample("e", "A")
  var first = open("e").0, second = open("e").0
  first.save_sample("B")
  io.remove("e")
  file_details.make_symlink("e.kept/1-e", "e")
  second.save_sample("C")
  expect on_disk("e.kept/1-e") == "A" and on_disk("e.copy") == "C"
  expect second.copy_reason == :links_to_kept_file
}

test "a kept file stays the reason for a copy, even if that copy is then changed" {
  Fs.files["e.kept/1-e"] = sample_file("A").into_bytes()
  var file = open("e.kept/1-e").0
  file.save_sample("B")
  io.save("e.kept/1-e.copy", "theirs")
  file.save_sample("C")
  expect on_disk("e.kept/1-e.copy.copy") == "C" and file.copy_reason == :opened_kept_file
}

test "a copy of a kept essay is exported as often as the student likes" {
  Fs.files["e.kept/1-e"] = sample_file("A").into_bytes()
  var file = open("e.kept/1-e").0
  for notation in ["B", "C", "D"] {
    file.save_sample(notation)
    expect file.export_sample(notation).is_empty()
    expect io.read_text("e.kept/1-e.copy.txt") == "{notation}\n"
  }
}

test "a kept export doesn't become the program's own when an export comes out the same" {
  Fs.files["e.kept/2-e.txt"] = copy "A\n".bytes
  var file = open("e.kept/2-e").0
  file.save_sample("A")
  file.export_sample("A")
  expect file.export_sample("B") fails NameOfKeptFile(_)
  expect io.read_text("e.kept/2-e.txt") == "A\n"
}
