import file_details
import json
import system { FakeDisk, FakeLog }
import ./samples { sample_essay, sample_file }

with Fs, Disk, FileInfo, FileControl = FakeDisk.new(), Log = FakeLog.new()

test "a kept file's number follows the highest there, however long that is" {
  expect next_number(["notes", "-e", "7", "7b-e"]).decimal() == "1"
  expect next_number(["010-e.txt", "9-e", "2-my-essay"]).decimal() == "11"
  expect next_number(["99999999999999999999-e"]).decimal() == "100000000000000000000"
}

test "a file is a kept one if its name begins with a number, and its folder's ends in .kept" {
  (path, is_kept) = each<(Path, Bool)>(
    ("e.kept/12-e", true),
    ("e.kept/1-e.rtf", true),
    ("e.txt.kept/1-e.txt", true),
    ("1-e", false),
    ("e.kept/e", false),
    ("e.kept/1-e.copy", true),
    ("the.kept/1-e", true),
    ("e.kept/-e", false),
    ("e.kept/1b-e", false),
    ("e.kept/12", false),
    ("e.kept/in/1-e", false),
    ("e.kept.old/1-e", false),
  )

  Fs.files[path.display()] = []
  expect is_kept_file(path) == is_kept
}

test "a save doesn't follow a link to a kept file that has taken the essay's place" {
  write_sample("e", "A")
  var first = open("e").0, second = open("e").0
  first.save_sample("B")
  io.remove("e")
  file_details.make_symlink("e.kept/1-e", "e")
  second.save_sample("C")
  expect on_disk("e.kept/1-e") == "A" and on_disk("e.copy") == "C"
  expect second.copy_reason == :links_to_kept_file
}

test "a kept file stays the reason for a copy, even if that copy is then changed" {
  Fs.files["e.kept/1-e"] = sample_file("A").into_bytes()
  var file = open("e.kept/1-e").0
  file.save_sample("B")
  io.save("e.kept/1-e.copy", "theirs")
  file.save_sample("C")
  expect on_disk("e.kept/1-e.copy.copy") == "C" and file.copy_reason == :opened_kept_file
}

test "a copy of a kept essay is exported as often as the student likes" {
  Fs.files["e.kept/1-e"] = sample_file("A").into_bytes()
  var file = open("e.kept/1-e").0
  for notation in ["B", "C", "D"] {
    file.save_sample(notation)
    expect file.export_sample(notation).is_empty()
    expect io.read_text("e.kept/1-e.copy.txt") == "{notation}\n"
  }
}

test "a kept export doesn't become the program's own when an export comes out the same" {
  Fs.files["e.kept/2-e.txt"] = copy "A\n".bytes
  var file = open("e.kept/2-e").0
  file.save_sample("A")
  file.export_sample("A")
  expect file.export_sample("B") fails NameOfKeptFile(_)
  expect io.read_text("e.kept/2-e.txt") == "A\n"
}

// How the student comes to a folder of kept files, and where that really is by then.
table Route     | real: Str {
  renamed       | "final.kept"
  linked        | "backups"
  link_to_it    | "final.kept"
  extra_slashes | "backups"
  down_and_up   | "backups"
}

fn Route.path(self, name: Str) -> Path {
  match self {
    :renamed => "final.kept/{name}"
    :linked => "linked.kept/{name}"
    :link_to_it => "shortcut/{name}"
    :extra_slashes => "linked.kept/.//{name}"
    :down_and_up => "linked.kept/in/../{name}"
  }
}

// Each number chooses one of the folder's files.
type KeptStep =
  | open(u8)
  // Opens the name that the file would be an export of.
  | open_without_ending(u8)
  | save(Draft)
  | export(Draft)

test "however its folder is reached, no file that was kept is replaced, and work there is saved" (
  route: Route,
  steps: List<KeptStep>,
) {
  // This keeps an essay and its exports.
  essay_path = each<Path>("e", "e.copy")
  write_sample(essay_path, "early")
  var file = open(essay_path).0
  file.export_sample("early")
  io.remove(essay_path)
  file.save_sample("late")
  file.export_sample("late")

  io.make_folders("{essay_path}.kept/in")
  io.rename("{essay_path}.kept", "./{route.real}")
  file_details.make_symlink("backups", "linked.kept")
  file_details.make_symlink("final.kept", "shortcut")
  kept = Fs.files.entry_list().filter(entry => entry.key.starts_with("{route.real}/"))
  expect kept.size == 3

  file = open(route.path("1-{essay_path.display()}")).0
  for step in steps.first_items(20) {
    names = io.list_names("./{route.real}").filter(name => name.has('-'))
    match step {
      :open(choice) | :open_without_ending(choice) => {
        name = names[Int(choice) % names.size]
        path = route.path(if step is :open(_) { name[..] } else { name.cut_last('.').0 })
        if io.stat(path)?.kind == :folder { continue }
        file = open(path).0 catch json.Error(_) { continue }
      }
      :save(draft) | :export(draft) => {
        file.save_sample(draft.name)
        expect open(file.path).1 == sample_essay(draft.name)
        if step is :export(_) {
          _ = file.export_sample(draft.name) catch NameOfKeptFile(_) {}
        }
      }
    }

    expect kept.all(entry => Fs.files.get(entry.key) == entry.value)
  }
}
