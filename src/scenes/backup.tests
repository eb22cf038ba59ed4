// An essay is kept as it was opened, or else the student is warned.
import server/scenarios { read_file, remove_file, wait, write_file }
import /src/keyboard { ctrl, down, right }
import /src/samples { example }
import ./machine {
  is_in_place_or_kept, kept_files, open_window, present_exports, press, saved, screen, sit,
  with_example, with_files, with_no_files,
}

with scenarios

test "each window that edits an essay keeps it once, as it was opened" {
  with_example(() => {
    sit("{ctrl('k')}{ctrl('s')}{ctrl('k')}")
    expect saved()
      == "By the end of the French wars the older view of the market had few "
        + "defenders left in authority.[<a129–31>]"
    var kept: List<(Text, Text)> = [("1-my.essay", example.utf8_lossy())]
    expect kept_files() == kept

    sit("{down}{right}")
    expect kept_files() == kept

    kept.push(("2-my.essay", read_file("my.essay") else ""))
    sit("{ctrl('a')}x")
    expect saved() == "x" and kept_files() == kept
  })
}

test "nothing is kept of a new essay" {
  with_no_files(() => {
    sit("Bread rose.{ctrl('s')} Riots followed.")
    expect saved() == "Bread rose. Riots followed." and kept_files().is_empty()
  })
}

test "an essay that can't be kept is still saved, with a warning" {
  with_files([("my.essay", example), ("my.essay.kept", "")], () => {
    press(open_window(), "x{ctrl('s')}", "no backup")
    expect (saved() else "").starts_with("xFood")
  })
}

test "a missing backup is reported at once, then on a repainted screen, and again at quitting" {
  reason = `"draft.kept": it isn't a folder`
  with_files([("draft", example), ("draft.kept", "")], () => {
    window = open_window("draft")
    times_drawn = window.terminal_output().count("Ibid., 79")
    press(window, "x{ctrl('s')}", "There's no backup: {reason}")
    at_once = "footnotes: saving with no backup: {reason}\n"
    expect window.stderr() == at_once and not screen(window).contains("saving with")
    expect window.terminal_output().count("Ibid., 79") == times_drawn + 1

    window.type_text(ctrl('q'))
    expect window.wait_for_exit(1s) == 0
    expect window.stderr() == "{at_once}footnotes: there's no backup: {reason}\n"
  })
}

test "an essay that can't be kept is never replaced before the warning, wherever a kill comes" {
  with_example(() => {
    write_file("my.essay.kept", "")
    window = open_window()
    ending = each(ctrl('s'), ctrl('q'), "")
    simulate(() => {
      window.type_text("{ctrl('a')}x{ending}")
      wait(2s)
    })

    expect read_file("my.essay") == example.utf8_lossy()
      or window.stderr().contains("no backup")
      or screen(window).contains("no backup")
  })
}

test "whatever fails, the essay that was opened is in place or kept, or there's a warning" {
  with_example(() => {
    window = open_window()
    _ = simulate(() => {
      window.type_text("{ctrl('a')}x{ctrl('q')}{ctrl('q')}")
      window.wait_for_exit(1m)
    })

    expect is_in_place_or_kept("my.essay", example.utf8_lossy())
      or window.stderr().contains("no backup")
  })
}

type SittingStep =
  | letter
  | cut_paragraph
  | select_all
  | undo
  | save
  | export
  | pause
  // Another program does these.
  | remove
  | replace

fn holds_edit(opened: Text?) -> Bool {
  ["my.essay", "my.essay.copy"].any(name => saved(name) is not none and saved(name) != opened)
}

test "after any sitting that saves an edit, the essay is kept as it was opened, or there's a warning" (
  steps: List<SittingStep>,
  can_keep: Bool,
  hangs_up: Bool,
) {
  with_example(() => {
    if not can_keep { write_file("my.essay.kept", "") }
    (opened, window) = (saved(), open_window())
    var has_saved_edit = false, last_copies = List<(Text, Text)>()
    var kept: List<(Text, Text)> = [("1-my.essay", example.utf8_lossy())]
    for step in steps.first_items(10) {
      was_missing = step is :remove or (step is not :replace and saved() is none)
      exports = present_exports()
      match step {
        :letter => window.type_text("x")
        :cut_paragraph => window.type_text(ctrl('k'))
        :select_all => window.type_text(ctrl('a'))
        :undo => window.type_text(ctrl('z'))
        :save => window.type_text(ctrl('s'))
        :export => window.type_text(ctrl('e'))
        :pause => wait(1s)
        :remove => remove_file("my.essay")
        :replace => write_file("my.essay", concat([example, " "]))
      }

      wait(300ms)
      if holds_edit(opened) { has_saved_edit = true }

      // If the window has made the file again, it found it missing.
      if was_missing and saved() is not none { last_copies = exports }
      for (name, text) in last_copies {
        if read_file(name) != text { kept.push(("{kept.size + 1}-{name}", text)) }
      }

      last_copies.retain(((name, text)) => read_file(name) == text)
    }

    if hangs_up { window.signal(:hup) } else { window.type_text(ctrl('q')) }
    expect window.wait_for_exit(5s) is not none
    if has_saved_edit or holds_edit(opened) {
      expect window.stderr().contains("no backup") != can_keep
      expect not can_keep or kept_files() == kept
    }

    if not steps.any(step => step is :letter | :cut_paragraph) {
      expect kept_files().is_empty() and not window.stderr().contains("no backup")
    }
  })
}
