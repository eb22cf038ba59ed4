import sim
import server/scenarios {
  CommandResult, main_host, read_file, remove_file, run_command, write_file,
}
import ./export
import ./file_format
import ./keyboard { ctrl, ctrl_end, left }
import ./rtf_reader { read_rtf }
import ./samples { example, sample_file }
import ./scenes/machine {
  Draft, Format, exported, is_in_place_or_kept, kept_files, open_window, present_exports, press,
  saved, screen, sit, with_example, with_files, with_no_files,
}

with scenarios

test "Ctrl-E and --export write the same files" {
  with_no_files(() => {
    window = open_window()
    press(window, "Bread.{ctrl('n')}Dear{ctrl('e')}", "Exported to my.essay.txt")
    exports = present_exports()
    expect exports[0].1 == "Bread.[1]\n\nNotes\n\n1. Dear\n"
    expect read_rtf(exports[1].1).footnotes == ["[1] Dear"]

    for name in ["my.essay.txt", "my.essay.rtf"] { write_file(name, "stale") }
    expect run_command("my.essay --export").exit_code == 0
    expect present_exports() == exports
  })
}

test "a window with nothing new to save doesn't export over another's work" {
  saved_essay = `{"paragraphs":[[{"text":"Old"}]],"sources":[]}`
  with_files([("my.essay", saved_essay)], () => {
    (idle, busy) = (open_window(), open_window())
    press(busy, "New {ctrl('e')}", "Exported to my.essay.txt")
    press(idle, ctrl('e'), "Exported to")
    expect read_file("my.essay.txt") == "New Old\n" and saved() == "New Old"
    expect read_file("my.essay.copy.txt") == "Old\n" and saved("my.essay.copy") == "Old"
  })
}

test "an export never replaces an essay that has its name" {
  name = each("my.essay.txt", "my.essay.rtf")
  other_essay = `{"paragraphs":[[{"text":"A term's work"}]],"sources":[]}`
  with_files([(name, other_essay), ("my.essay", "")], () => {
    expect run_command("my.essay --export").exit_code == 1
    press(open_window(), ctrl('e'), "Can't export: \"{name}\" is an essay")
    expect read_file(name) == other_essay
  })
}

test "a saved essay's editors and suffixes are read from the names as they were typed" {
  saved_essay = `{"paragraphs":[[{"note":[{"cite":{"source":0}}]}]],`
    + `"sources":[{"kind":"book","authors":"","editors":"Henry Gates, Jr.","title":"Race"}]}`
  with_files([("my.essay", saved_essay)], () => {
    expect run_command("my.essay --export").exit_code == 0
    expect read_file("my.essay.txt")
      == "[1]\n\nNotes\n\n1. Henry Gates Jr., ed., Race.\n\nBibliography\n\nGates, Henry, Jr., ed. Race.\n"
  })
}

test "an export that fails says so" {
  with_no_files(() => {
    expect run_command("my.essay --export").exit_code == 1 and read_file("my.essay.txt") is none
    main_host().edit_disk(disk => disk.free_bytes = 0)
    press(open_window(), "Bread{ctrl('e')}", "Can't export")
  })
}

test "an export keeps the student's own files, and says where" {
  with_example(() => {
    write_file("my.essay.txt", "my reading notes")
    write_file("my.essay.rtf", `{\rtf1 Mine}`)
    ended = run_command("my.essay --export")
    expect ended.exit_code == 0 and read_file("my.essay") == example.utf8_lossy()
    expect kept_files()
      == [("1-my.essay.txt", "my reading notes"), ("2-my.essay.rtf", `{\rtf1 Mine}`)]
    for index, name in ["my.essay.txt", "my.essay.rtf"] {
      expect (read_file(name) else "").contains("Food riots")
      expect ended.stderr.contains("my.essay.kept/{index + 1}-{name}")
    }
  })
}

test "an earlier export is kept only if it was corrected by hand" {
  with_example(() => {
    expect run_command("my.essay --export").exit_code == 0
    write_file("my.essay", example.replace("Food riots", "Food price riots"))
    ended = run_command("my.essay --export")
    expect ended.exit_code == 0 and ended.stderr == "" and kept_files().is_empty()
    exports = [read_file("my.essay.txt") else "", read_file("my.essay.rtf") else ""]
    expect exports.all(text => text.contains("Food price riots"))

    corrected = exports[1].replace("Food", "Good")
    write_file("my.essay.rtf", corrected)
    window = open_window()
    press(window, ctrl('e'), "my.essay.kept/1-my.essay.rtf")
    window.type_text("{ctrl('e')}{ctrl('q')}")
    expect window.wait_for_exit(1s) == 0 and kept_files() == [("1-my.essay.rtf", corrected)]
  })
}

test "a file that can't be kept isn't exported over" {
  with_example(() => {
    write_file("my.essay.kept", "")
    write_file("my.essay.rtf", "mine")
    ended = run_command("my.essay --export")
    expect ended.exit_code == 1 and ended.stderr.contains(`"my.essay.rtf" can't be kept`)
    press(open_window(), ctrl('e'), "isn't a folder")
    expect read_file("my.essay.rtf") == "mine"
  })
}

type FolderStep =
  | export(Draft)
  // The student does these with other programs.
  | correct(Format)
  | empty(Format)
  | restore(Format, Draft)
  | remove(Format)
  | add_to_kept(u8)

test "an export keeps just what it didn't last write and isn't about to, under the next number" (
  steps: List<FolderStep>,
) {
  with_no_files(() => {
    var last = Map<Format, Text>(), kept = List<(Text, Text)>(), highest = 0
    for step in steps.first_items(12) {
      match step {
        :export(draft) => {
          var new_names = List<Text>()
          for format in Format.all {
            found = read_file("my.essay.{format.name}") else continue
            if found == last.get(format) or found == exported(format, draft) { continue }
            highest += 1
            new_names.push("{highest}-my.essay.{format.name}")
            kept.push(("{highest}-my.essay.{format.name}", found))
          }

          write_file("my.essay", sample_file(draft.name))
          ended = run_command("my.essay --export")
          expect ended.exit_code == 0 and kept_files() == kept.sorted()
          expect new_names.all(name => ended.stderr.contains("my.essay.kept/{name}"))
          for format in Format.all {
            last[format] = exported(format, draft)
            expect read_file("my.essay.{format.name}") == exported(format, draft)
          }
        }
        :correct(format) => {
          name = "my.essay.{format.name}"
          write_file(name, "{read_file(name) else ""}x")
        }
        :empty(format) => write_file("my.essay.{format.name}", "")
        :restore(format, draft) => write_file("my.essay.{format.name}", exported(format, draft))
        :remove(format) => remove_file("my.essay.{format.name}")
        :add_to_kept(number) => {
          write_file("my.essay.kept/{number}-other", "")
          kept.push_unique(("{number}-other", ""))
          highest = max(highest, number)
        }
      }
    }
  })
}

test "whatever fails, and even if it's killed, an export destroys nothing" {
  with_example(() => {
    if each(false, true) { expect run_command("my.essay --export").exit_code == 0 }
    names = ["my.essay.txt", "my.essay.rtf"]
    for name in names { write_file(name, "my own {name}") }
    _ = simulate(() => run_command("my.essay --export"))
    expect names.all(name => is_in_place_or_kept(name, "my own {name}"))

    // What was left half done doesn't stop or mislead the next one.
    expect run_command("my.essay --export").exit_code == 0
    expect names.all(name => kept_files().any(((_, kept)) => kept == "my own {name}"))
    expect read_file("my.essay") == example.utf8_lossy()
  })
}

test "an export that fails halfway still says what it has kept" {
  with_files([("my.essay", example), ("my.essay.rtf", example)], () => {
    write_file("my.essay.txt", "mine")
    ended = run_command("my.essay --export")
    expect ended.exit_code == 1 and ended.stderr.contains("my.essay.kept/1-my.essay.txt")

    write_file("my.essay.txt", "mine again")
    window = open_window()
    press(window, ctrl('e'), "Can't export")
    expect screen(window).contains("my.essay.kept/2-my.essay.txt")
  })
}

test "a correction that's saved while the one before it is being kept isn't lost" {
  with_example(() => {
    write_file("my.essay.txt", "first")
    operation = each(1..=60)
    (_, is_corrected) = sim.pause_at_file_operation(
      operation,
      1m,
      () => run_command("my.essay --export"),
      _ => {
        if kept_files().has(("1-my.essay.txt", "first")) { return false }
        write_file("my.essay.txt", "second")
        true
      },
    )

    if operation == 60 { expect is_corrected != true }  // So no operation was left out.
    if is_corrected == true { expect is_in_place_or_kept("my.essay.txt", "second") }
  })
}

test "an empty note stays in the essay, and is left out of the exports until it's filled in" {
  with_example(() => {
    expect run_command("my.essay --export").stderr == ""
    (untouched, opened) = (present_exports(), saved() else "")

    first = open_window()
    press(first, "{ctrl_end}{ctrl('n')}\r{ctrl('e')}", "Left out 1 empty note.")
    expect screen(first).contains("authority.[5][6]") and present_exports() == untouched
    first.type_text(ctrl('q'))
    expect first.wait_for_exit(1s) == 0 and saved() == "{opened}[]"

    second = open_window()
    press(second, "{ctrl_end}\tCheck this.\r{ctrl('e')}", "Exported")
    plain = read_file("my.essay.txt") else ""
    expect plain.contains("authority.[5][6]\n")
    expect plain.contains("\n6. Check this.\n\nBibliography")
    expect not screen(second).contains("Left out")
  })
}

const two_empty_notes = "Bread rose.[] Riots followed.[  ]"

test "--export says how many empty notes it left out, and leaves the essay alone" {
  with_no_files(() => {
    sit("Bread rose.{ctrl('n')}\r Riots followed.{ctrl('n')}  \r")
    before = read_file("my.essay")
    ended = run_command("my.essay --export")
    expect ended.exit_code == 0 and ended.stdout == ""
    expect ended.stderr == "Left out 2 empty notes.\n"
    expect read_file("my.essay.txt") == "Bread rose. Riots followed.\n"
    expect read_file("my.essay.rtf") is some(rtf) and read_rtf(rtf).footnotes.is_empty()
    expect read_file("my.essay") == before and saved() == two_empty_notes
  })
}

test "a note of just a mark isn't counted as left out" {
  with_files([("my.essay", sample_file("Bread rose.[?]"))], () => {
    ended = run_command("my.essay --export")
    expect ended.exit_code == 0 and ended.stderr == ""
  })
}

test "the screen has room for what was exported, kept and left out" {
  with_files([("draft", sample_file(two_empty_notes))], () => {
    names: List<Text> = each(["draft.txt"], ["draft.txt", "draft.rtf"])
    for name in names { write_file(name, "mine") }
    window = open_window("draft")
    press(window, ctrl('e'), "Left out 2 empty notes.")
    expect screen(window).contains("Exported to draft.txt and .rtf")
    for index, name in names {
      expect screen(window).contains("Kept the old file as draft.kept/{index + 1}-{name}")
    }
  })
}

test "an export that fails says nothing of empty notes" {
  with_files([("my.essay", sample_file(two_empty_notes))], () => {
    write_file(each("my.essay.txt", "my.essay.rtf"), sample_file("Another"))
    ended = run_command("my.essay --export")
    expect ended.exit_code == 1 and not ended.stderr.contains("Left out")
    window = open_window()
    press(window, ctrl('e'), "Can't export")
    expect not screen(window).contains("Left out")
  })
}

// What `kept_files` has once both of the exports that are there now are kept, from this number on.
fn exports_as_kept(first: Int) -> List<(Text, Text)> {
  [(txt, plain), (rtf, rich)] = present_exports() else panic("both were exported")
  [("{first}-{txt}", plain), ("{first + 1}-{rtf}", rich)]
}

test "an older window keeps the exports of an essay that was removed, even if it saves first" {
  with_example(() => {
    older = open_window()
    sit("AAA {ctrl('e')}")
    newer = exports_as_kept(2)
    remove_file("my.essay")
    said = if each(true, false) {
      press(older, ctrl('e'), "Exported to my.essay.txt")
      screen(older)
    } else {
      older.type_text("{ctrl('s')}{ctrl('q')}")
      expect older.wait_for_exit(1s) == 0
      run_command("my.essay --export").stderr
    }

    expect kept_files()[1..] == newer
    expect newer.all(((name, text)) => text.contains("AAA") and said.contains(name))
    expect read_file("my.essay.txt") == export.plain_text(file_format.decode(example))
  })
}

test "--export keeps the exports of an essay that was cut to no bytes" {
  with_example(() => {
    expect run_command("my.essay --export").exit_code == 0
    first = exports_as_kept(1)
    write_file("my.essay", "")
    ended = run_command("my.essay --export")
    expect ended.exit_code == 0 and kept_files() == first
    expect first.all(((name, _)) => ended.stderr.contains("my.essay.kept/{name}"))
  })
}

test "a new essay with a removed one's name keeps its exports, and then replaces its own" {
  with_example(() => {
    expect run_command("my.essay --export").exit_code == 0
    first = exports_as_kept(1)
    remove_file("my.essay")
    window = open_window()
    press(window, "New.{ctrl('e')}", "Exported")
    expect kept_files() == first

    window.type_text(" More.{ctrl('e')}{ctrl('q')}")
    expect window.wait_for_exit(1s) == 0 and read_file("my.essay.txt") == "New. More.\n"
    expect kept_files() == first
  })
}

test "a window whose file is removed keeps the essay that it opened, and then its own exports" {
  with_example(() => {
    window = open_window()
    press(window, ctrl('e'), "Exported")
    first = exports_as_kept(2)
    press(window, ctrl('k'), "Cut, with 2 notes")
    remove_file("my.essay")
    press(window, ctrl('e'), "Kept")
    expect kept_files()[0] == ("1-my.essay", example.utf8_lossy()) and kept_files()[1..] == first
  })
}

test "kills, power cuts and exports at the same moment never cost a lost essay its exports" {
  with_files([("my.essay", sample_file("early"))], () => {
    windows = [open_window(), open_window()]
    write_file("my.essay", sample_file("late"))
    expect run_command("my.essay --export").exit_code == 0
    remove_file("my.essay")
    simulate(() => {
      for window in windows { window.type_text("{ctrl('e')}{ctrl('q')}{ctrl('q')}") }
      _ = run_command("my.essay --export")
      for window in windows { _ = window.wait_for_exit(1m) }
    })

    _ = run_command("my.essay --export")
    for format in Format.all {
      expect is_in_place_or_kept("my.essay.{format.name}", exported(format, :late))
    }
  })
}

test "control characters in a hand-edited note are exported as spaces" {
  edited = `{"paragraphs":[[{"text":"Bread."},{"note":[{"text":"a\nb\u001bc"}]}]],"sources":[]}`
  with_files([("my.essay", edited)], () => {
    expect run_command("my.essay --export").exit_code == 0
    expect read_file("my.essay.txt") == "Bread.[1]\n\nNotes\n\n1. a b c\n"
    expect read_file("my.essay.rtf") is some(rtf) and read_rtf(rtf).footnotes == ["[1] a b c"]
    expect read_file("my.essay") == edited
  })
}

test "a lost essay's exports are kept by the first export that changes them, and only by that" {
  with_files([("draft", example)], () => {
    expect run_command("draft --export").exit_code == 0
    first = [read_file("draft.txt"), read_file("draft.rtf")]
    remove_file("draft")
    expect run_command("draft --export") == CommandResult {
      exit_code: 1,
      stderr: "footnotes: can't export: \"draft\": no such file or folder\n",
    }

    write_file("draft", example)
    expect run_command("draft --export") == CommandResult { exit_code: 0 }
    expect read_file("draft.kept/1-draft.txt") is none

    write_file("draft", example.replace("Food riots", "Bread riots"))
    expect run_command("draft --export").stderr.lines() == [
      "footnotes: kept the old file as draft.kept/1-draft.txt",
      "footnotes: kept the old file as draft.kept/2-draft.rtf",
    ]
    expect [read_file("draft.kept/1-draft.txt"), read_file("draft.kept/2-draft.rtf")] == first

    write_file("draft", example)
    expect run_command("draft --export") == CommandResult { exit_code: 0 }
    expect read_file("draft.kept/3-draft.txt") is none
  })
}

test "a note of just a zero-width space isn't empty" {
  with_files([("my.essay", sample_file("Bread.[\u{200b}][ ]"))], () => {
    expect run_command("my.essay --export").stderr == "Left out 1 empty note.\n"
    expect read_file("my.essay.txt") == "Bread.[1]\n\nNotes\n\n1. \u{200b}\n"
  })
}
