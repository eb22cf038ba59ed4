// The helpers at the top are also used by the tests of this module's parts.
import json
import system { FakeDisk, FakeLog }
import ./samples { notation_of, sample_essay, sample_file }

with Fs, Disk, FileInfo, FileControl = FakeDisk.new(), Log = FakeLog.new()

fn on_disk(path: Path) -> Text { notation_of(open(path).1.body) }

// Writes an essay as another program would.
fn write_sample(path: Path, notation: Str) { io.save(path, sample_file(notation)) }

fn EssayFile.save_sample(edit self, notation: Str) {
  @save(sample_essay(notation), :asked, _ => {})
}

// Returns the paths of the files that were kept.
fn EssayFile.export_sample(edit self, notation: Str) -> ignorable List<Text> {
  var report = ExportReport {}
  @export(sample_essay(notation), edit report, _ => {})
  report.kept.map(path => path.display())
}

// There are few of each, so that a window often has nothing new to save.
type Window = first | second
type Draft = early | late

fn export_from_disk() {
  var report = ExportReport {}
  export_saved("e", edit report)
}

test "an essay is made at its first save, and opens again" {
  var (file, paper) = open("e")
  expect paper.reachable().is_empty() and not file.holds(paper) and not Fs.files.has("e")
  for notation in ["A", "A[<b1>]"] {
    file.save_sample(notation)
    expect open("e").1 == sample_essay(notation) and file.holds(sample_essay(notation))
  }
}

test "a window never saves over what another has saved" {
  var first = open("e").0, second = open("e").0, third = open("e").0
  for round in 0..2 {
    first.save_sample("first {round}")
    second.save_sample("second {round}")
    third.save_sample("third {round}")
  }

  expect [on_disk("e"), on_disk("e.copy"), on_disk("e.copy.copy")]
    == ["first 1", "second 1", "third 1"]
  expect second.copy_reason == :changed_elsewhere and first.copy_reason is none
}

test "a file that was deleted meanwhile is made again" {
  var file = open("e").0
  file.save_sample("A")
  io.remove("e")
  file.save_sample("B")
  expect on_disk("e") == "B"
}

test "a failed save leaves a whole essay, and isn't mistaken for someone else's" {
  var file = open("e").0
  file.save_sample("A")
  simulate(() => {
    for notation in ["B", "C"] {
      file.save_sample(notation) catch _ {}
    }
  })

  expect on_disk("e") is "A" | "B" | "C"

  // Going back to what was saved before has to be saved too.
  file.save_sample("A")
  expect on_disk("e") == "A" and file.copy_reason is none
}

type Step =
  | save(Window, Draft)
  | export(Window, Draft)
  | reopen(Window)
  // Another program does these to the window's file.
  | remove(Window)
  | replace(Window, Draft?)

fn essays_on_disk() -> Map<Text, Essay> {
  var essays = Map<Text, Essay>()
  for name, contents in Fs.files {
    paper = file_format.decode(contents) catch _ { continue }
    if not contents.is_empty() { essays[name] = paper }
  }

  essays
}

test "whatever happens to the files, a save leaves the essay on disk, and harms no other" (
  steps: List<Step>,
) {
  var files = [open("e").0, open(each<Path>("e", "e.copy", "e.txt", "e.rtf", "e.copy.txt")).0]

  // What each window last read from its file or wrote to it, which is all that it may replace.
  var known: List<Essay?> = [none, none]
  for step in steps.first_items(20) {
    match step {
      :save(window, draft) | :export(window, draft) => {
        edit file = files[Int(window)]
        own = file.path.display()
        others = essays_on_disk()
        paper = sample_essay(draft.name)
        file.save_sample(draft.name)
        expect open(file.path).1 == paper

        if step is :export(_, _) {
          is_name_taken = ["txt", "rtf"].any(end => others.has("{file.path.display()}.{end}"))
          is_exported = {
            file.export_sample(draft.name)
            true
          } catch _ {
            false
          }

          expect is_exported or is_name_taken
        }

        for name, other in others {
          if name != own or other != known[Int(window)] {
            expect essays_on_disk().get(name) == other
          }
        }

        known[Int(window)] = paper
      }
      :reopen(window) => {
        // An export may have taken the name while it was free.
        reopened = open(files[Int(window)].path) catch json.Error(_) { continue }
        (files[Int(window)], known[Int(window)]) = reopened
      }
      :remove(window) => io.remove(files[Int(window)].path)
      :replace(window, draft) => {
        contents = draft.map(other => sample_file(other.name)) else ""
        io.save(files[Int(window)].path, contents)
      }
    }
  }
}
