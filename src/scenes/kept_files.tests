// A file in FILE.kept has a number of its own, and is never replaced.
import file_details
import server/scenarios { main_host, read_file, run_command, write_file }
import /src/keyboard { ctrl }
import /src/samples { example }
import ./machine {
  is_in_place_or_kept, kept_files, open_window, press, saved, sit, with_example, with_files,
  with_no_files,
}

with scenarios

test "windows and exports that keep files at once each get a number of their own" {
  files: List<(Str, [u8])> = [
    ("my.essay", example),
    ("my.essay.txt", "notes"),
    ("my.essay.rtf", "mine"),
  ]
  with_files(files, () => {
    windows = [open_window(), open_window()]
    simulate(only: [], () => {
      for window in windows { window.type_text("x{ctrl('e')}{ctrl('q')}{ctrl('q')}") }
      _ = run_command("my.essay --export")
      for window in windows { expect window.wait_for_exit(1m) is not none }
    })

    // One that's held up for seconds stops waiting for its turn, and says so.
    was_warned = windows.any(window => window.stderr().contains("no backup"))
    for (name, contents) in files {
      expect is_in_place_or_kept(name, contents.utf8_lossy()) or (name == "my.essay" and was_warned)
    }

    for index, (name, _) in kept_files() { expect name.starts_with("{index + 1}-") }
  })
}

test "a kept essay that's opened and edited is saved in a copy" {
  with_example(() => {
    sit("x")
    window = open_window("my.essay.kept/1-my.essay")
    press(window, "{ctrl('a')}y{ctrl('s')}", "You opened a kept file")
    window.type_text("z{ctrl('q')}")
    expect window.wait_for_exit(1s) == 0 and window.stderr().contains("1-my.essay.copy")
    expect kept_files().size == 2 and kept_files()[0] == ("1-my.essay", example.utf8_lossy())
    expect saved("my.essay.kept/1-my.essay.copy") == "yz"
  })
}

test "a copy among kept files counts as kept when it's reopened" {
  name = "draft.kept/1-draft.copy"
  with_files([("draft", example), (name, example)], () => {
    window = open_window(name)
    window.type_text("x{ctrl('s')}{ctrl('q')}")
    expect window.wait_for_exit(1s) == 0 and read_file(name) == example.utf8_lossy()
    expect (saved("{name}.copy") else "").starts_with("xFood")
    expect window.stderr() == "footnotes: you opened a kept file, so your work is in {name}.copy\n"
  })
}

fn make_link(target: Path, at: Path) {
  main_host().edit_disk(disk => with Fs, Disk, FileInfo, FileControl = edit disk {
    file_details.make_symlink(target, at) catch e { panic("{e}") }
  })
}

test "a kept essay is left alone even if its folder is a link, or was renamed" {
  (typed, real) = each(("draft.kept", "backups"), ("final.kept", "final.kept"))
  with_no_files(() => {
    write_file("{real}/1-draft", example)
    if typed != real { make_link("backups", "draft.kept") }
    window = open_window("{typed}/1-draft")
    window.type_text("{ctrl('a')}x{ctrl('s')}y{ctrl('q')}")
    expect window.wait_for_exit(1s) == 0
    expect saved("{real}/1-draft.copy") == "xy"
    expect read_file("{real}/1-draft") == example.utf8_lossy()
  })
}
