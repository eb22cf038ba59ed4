// The exports of an essay whose file is removed or emptied are kept.
import server/scenarios { CommandResult, read_file, remove_file, run_command, write_file }
import /src/export
import /src/file_format
import /src/keyboard { ctrl }
import /src/samples { example, sample_file }
import ./machine {
  Format, exported, is_in_place_or_kept, kept_files, open_window, present_exports, press, screen,
  sit, with_example, with_files,
}

with scenarios

// What `kept_files` has once both of the exports that are there now are kept, from this number on.
fn exports_as_kept(first: Int) -> List<(Text, Text)> {
  [(txt, plain), (rtf, rich)] = present_exports() else panic("both were exported")
  [("{first}-{txt}", plain), ("{first + 1}-{rtf}", rich)]
}

test "--export keeps the exports of an essay that was cut to no bytes" {
  with_example(() => {
    expect run_command("my.essay --export").exit_code == 0
    first = exports_as_kept(1)
    write_file("my.essay", "")
    ended = run_command("my.essay --export")
    expect ended.exit_code == 0 and kept_files() == first
    expect first.all(((name, _)) => ended.stderr.contains("my.essay.kept/{name}"))
  })
}

test "a lost essay's exports are kept by the first export that changes them, and only by that" {
  with_files([("draft", example)], () => {
    expect run_command("draft --export").exit_code == 0
    first = [read_file("draft.txt"), read_file("draft.rtf")]
    remove_file("draft")
    expect run_command("draft --export") == CommandResult {
      exit_code: 1,
      stderr: "footnotes: can't export: \"draft\": no such file or folder\n",
    }

    write_file("draft", example)
    expect run_command("draft --export") == CommandResult { exit_code: 0 }
    expect read_file("draft.kept/1-draft.txt") is none

    write_file("draft", example.replace("Food riots", "Bread riots"))
    expect run_command("draft --export").stderr.lines() == [
      "footnotes: kept the old file as draft.kept/1-draft.txt",
      "footnotes: kept the old file as draft.kept/2-draft.rtf",
    ]
    expect [read_file("draft.kept/1-draft.txt"), read_file("draft.kept/2-draft.rtf")] == first

    write_file("draft", example)
    expect run_command("draft --export") == CommandResult { exit_code: 0 }
    expect read_file("draft.kept/3-draft.txt") is none
  })
}

test "a new essay with a removed one's name keeps its exports, and then replaces its own" {
  with_example(() => {
    expect run_command("my.essay --export").exit_code == 0
    first = exports_as_kept(1)
    remove_file("my.essay")
    window = open_window()
    press(window, "New.{ctrl('e')}", "Exported")
    expect kept_files() == first

    window.type_text(" More.{ctrl('e')}{ctrl('q')}")
    expect window.wait_for_exit(1s) == 0 and read_file("my.essay.txt") == "New. More.\n"
    expect kept_files() == first
  })
}

test "a window whose file is removed keeps the essay that it opened, and then its own exports" {
  with_example(() => {
    window = open_window()
    press(window, ctrl('e'), "Exported")
    first = exports_as_kept(2)
    press(window, ctrl('k'), "Cut, with 2 notes")
    remove_file("my.essay")
    press(window, ctrl('e'), "Kept")
    expect kept_files()[0] == ("1-my.essay", example.utf8_lossy()) and kept_files()[1..] == first
  })
}

test "an older window keeps the exports of an essay that was removed, even if it saves first" {
  with_example(() => {
    older = open_window()
    sit("AAA {ctrl('e')}")
    newer = exports_as_kept(2)
    remove_file("my.essay")
    said = if each(true, false) {
      press(older, ctrl('e'), "Exported to my.essay.txt")
      screen(older)
    } else {
      older.type_text("{ctrl('s')}{ctrl('q')}")
      expect older.wait_for_exit(1s) == 0
      run_command("my.essay --export").stderr
    }

    expect kept_files()[1..] == newer
    expect newer.all(((name, text)) => text.contains("AAA") and said.contains(name))
    expect read_file("my.essay.txt") == export.plain_text(file_format.decode(example))
  })
}

test "kills, power cuts and exports at the same moment never cost a lost essay its exports" {
  with_files([("my.essay", sample_file("early"))], () => {
    windows = [open_window(), open_window()]
    write_file("my.essay", sample_file("late"))
    expect run_command("my.essay --export").exit_code == 0
    remove_file("my.essay")
    simulate(() => {
      for window in windows { window.type_text("{ctrl('e')}{ctrl('q')}{ctrl('q')}") }
      _ = run_command("my.essay --export")
      for window in windows { _ = window.wait_for_exit(1m) }
    })

    _ = run_command("my.essay --export")
    for format in Format.all {
      expect is_in_place_or_kept("my.essay.{format.name}", exported(format, :late))
    }
  })
}
