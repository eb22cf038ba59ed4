// Which files an export replaces, keeps or refuses to touch.
import sim
import server/scenarios { read_file, remove_file, run_command, write_file }
import /src/keyboard { ctrl, left }
import /src/samples { example, sample_file }
import ./machine {
  Draft, Format, exported, is_in_place_or_kept, kept_files, open_window, press, saved, screen,
  with_example, with_files, with_no_files,
}

with scenarios

test "an export never replaces an essay that has its name" {
  name = each("my.essay.txt", "my.essay.rtf")
  other_essay = `{"paragraphs":[[{"text":"A term's work"}]],"sources":[]}`
  with_files([(name, other_essay), ("my.essay", "")], () => {
    expect run_command("my.essay --export").exit_code == 1
    press(open_window(), ctrl('e'), "Can't export: \"{name}\" is an essay")
    expect read_file(name) == other_essay
  })
}

test "a window with nothing new to save doesn't export over another's work" {
  saved_essay = `{"paragraphs":[[{"text":"Old"}]],"sources":[]}`
  with_files([("my.essay", saved_essay)], () => {
    (idle, busy) = (open_window(), open_window())
    press(busy, "New {ctrl('e')}", "Exported to my.essay.txt")
    press(idle, ctrl('e'), "Exported to")
    expect read_file("my.essay.txt") == "New Old\n" and saved() == "New Old"
    expect read_file("my.essay.copy.txt") == "Old\n" and saved("my.essay.copy") == "Old"
  })
}

test "an export keeps the student's own files, and says where" {
  with_example(() => {
    write_file("my.essay.txt", "my reading notes")
    write_file("my.essay.rtf", `{\rtf1 Mine}`)
    ended = run_command("my.essay --export")
    expect ended.exit_code == 0 and read_file("my.essay") == example.utf8_lossy()
    expect kept_files()
      == [("1-my.essay.txt", "my reading notes"), ("2-my.essay.rtf", `{\rtf1 Mine}`)]
    for index, name in ["my.essay.txt", "my.essay.rtf"] {
      expect (read_file(name) else "").contains("Food riots")
      expect ended.stderr.contains("my.essay.kept/{index + 1}-{name}")
    }
  })
}

test "an earlier export is kept only if it was corrected by hand" {
  with_example(() => {
    expect run_command("my.essay --export").exit_code == 0
    write_file("my.essay", example.replace("Food riots", "Food price riots"))
    ended = run_command("my.essay --export")
    expect ended.exit_code == 0 and ended.stderr == "" and kept_files().is_empty()
    exports = [read_file("my.essay.txt") else "", read_file("my.essay.rtf") else ""]
    expect exports.all(text => text.contains("Food price riots"))

    corrected = exports[1].replace("Food", "Good")
    write_file("my.essay.rtf", corrected)
    window = open_window()
    press(window, ctrl('e'), "my.essay.kept/1-my.essay.rtf")
    window.type_text("{ctrl('e')}{ctrl('q')}")
    expect window.wait_for_exit(1s) == 0 and kept_files() == [("1-my.essay.rtf", corrected)]
  })
}

test "a file that can't be kept isn't exported over" {
  with_example(() => {
    write_file("my.essay.kept", "")
    write_file("my.essay.rtf", "mine")
    ended = run_command("my.essay --export")
    expect ended.exit_code == 1 and ended.stderr.contains(`"my.essay.rtf" can't be kept`)
    press(open_window(), ctrl('e'), "isn't a folder")
    expect read_file("my.essay.rtf") == "mine"
  })
}

test "an export that fails halfway still says what it has kept" {
  with_files([("my.essay", example), ("my.essay.rtf", example)], () => {
    write_file("my.essay.txt", "mine")
    ended = run_command("my.essay --export")
    expect ended.exit_code == 1 and ended.stderr.contains("my.essay.kept/1-my.essay.txt")

    write_file("my.essay.txt", "mine again")
    window = open_window()
    press(window, ctrl('e'), "Can't export")
    expect screen(window).contains("my.essay.kept/2-my.essay.txt")
  })
}

type FolderStep =
  | export(Draft)
  // The student does these with other programs.
  | correct(Format)
  | empty(Format)
  | restore(Format, Draft)
  | remove(Format)
  | add_to_kept(u8)

test "an export keeps just what it didn't last write and isn't about to, under the next number" (
  steps: List<FolderStep>,
) {
  with_no_files(() => {
    var last = Map<Format, Text>(), kept = List<(Text, Text)>(), highest = 0
    for step in steps.first_items(12) {
      match step {
        :export(draft) => {
          var new_names = List<Text>()
          for format in Format.all {
            found = read_file("my.essay.{format.name}") else continue
            if found == last.get(format) or found == exported(format, draft) { continue }
            highest += 1
            new_names.push("{highest}-my.essay.{format.name}")
            kept.push(("{highest}-my.essay.{format.name}", found))
          }

          write_file("my.essay", sample_file(draft.name))
          ended = run_command("my.essay --export")
          expect ended.exit_code == 0 and kept_files() == kept.sorted()
          expect new_names.all(name => ended.stderr.contains("my.essay.kept/{name}"))
          for format in Format.all {
            last[format] = exported(format, draft)
            expect read_file("my.essay.{format.name}") == exported(format, draft)
          }
        }
        :correct(format) => {
          name = "my.essay.{format.name}"
          write_file(name, "{read_file(name) else ""}x")
        }
        :empty(format) => write_file("my.essay.{format.name}", "")
        :restore(format, draft) => write_file("my.essay.{format.name}", exported(format, draft))
        :remove(format) => remove_file("my.essay.{format.name}")
        :add_to_kept(number) => {
          write_file("my.essay.kept/{number}-other", "")
          kept.push_unique(("{number}-other", ""))
          highest = max(highest, number)
        }
      }
    }
  })
}

test "whatever fails, and even if it's killed, an export destroys nothing" {
  with_example(() => {
    if each(false, true) { expect run_command("my.essay --export").exit_code == 0 }
    names = ["my.essay.txt", "my.essay.rtf"]
    for name in names { write_file(name, "my own {name}") }
    _ = simulate(() => run_command("my.essay --export"))
    expect names.all(name => is_in_place_or_kept(name, "my own {name}"))

    // What was left half done doesn't stop or mislead the next one.
    expect run_command("my.essay --export").exit_code == 0
    expect names.all(name => kept_files().any(((_, kept)) => kept == "my own {name}"))
    expect read_file("my.essay") == example.utf8_lossy()
  })
}

test "a correction that's saved while the one before it is being kept isn't lost" {
  with_example(() => {
    write_file("my.essay.txt", "first")
    operation = each(1..=60)
    (_, is_corrected) = sim.pause_at_file_operation(
      operation,
      1m,
      () => run_command("my.essay --export"),
      _ => {
        if kept_files().has(("1-my.essay.txt", "first")) { return false }
        write_file("my.essay.txt", "second")
        true
      },
    )

    if operation == 60 { expect is_corrected != true }  // So no operation was left out.
    if is_corrected == true { expect is_in_place_or_kept("my.essay.txt", "second") }
  })
}
