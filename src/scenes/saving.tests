// When the essay is saved, where it goes if its file is taken, and what happens if it can't be.
import server/scenarios { main_host, read_file, remove_file, run_command, wait, write_file }
import /src/keyboard { ctrl, key_of, left, pasted }
import /src/keys { Shortcut }
import /src/samples { example }
import ./machine { open_window, press, saved, screen, with_files, with_no_files }

with scenarios

test "an essay is saved at quitting, and carries on next time" {
  with_no_files(() => {
    first = open_window()
    first.type_text("Bread.{ctrl('n')}Dear{ctrl('q')}")
    expect first.wait_for_exit(1s) == 0 and saved() == "Bread.[Dear]"
    press(open_window(), "", "1. Dear")
  })
}

test "closing the terminal saves the last keys" {
  with_no_files(() => {
    window = open_window()
    press(window, "Bread", "Bread")
    window.signal(each(:hup, :term))
    expect window.wait_for_exit(5s) is not none and saved() == "Bread"
  })
}

test "a kill loses only the last second" {
  with_no_files(() => {
    window = open_window()
    press(window, "Bread", "Edited")
    wait(1100ms)
    expect screen(window).contains("Saved")
    window.signal(:kill)
    expect saved() == "Bread"
  })
}

test "Ctrl-S saves without waiting for the next second" {
  with_no_files(() => {
    window = open_window()
    for text in ["a", "ab", "abc"] {
      window.type_text("{text.last_bytes(1)}{ctrl('s')}")
      wait(100ms)
      expect saved() == text
    }
  })
}

test "Ctrl-S and quitting save an essay again if its file has gone or been replaced" {
  with_no_files(() => {
    window = open_window()
    press(window, "Bread", "Bread")
    press(window, ctrl('s'), "Saved")
    is_replaced = each(false, true)
    if is_replaced { write_file("my.essay", "") } else { remove_file("my.essay") }

    if each(false, true) {
      window.signal(:hup)
    } else {
      window.type_text(each(ctrl('s'), ctrl('q')))
    }

    wait(100ms)
    expect saved(if is_replaced { "my.essay.copy" } else { "my.essay" }) == "Bread"
    expect not is_replaced or read_file("my.essay") == ""
  })
}

test "a crash or a power cut during a save leaves a whole essay" {
  with_no_files(() => {
    write_file("my.essay", `{"paragraphs":[[{"text":"Old"}]],"sources":[]}`)
    window = open_window()
    exit_code = simulate(() => {
      window.type_text("{pasted("New ")}{ctrl('q')}{ctrl('q')}")
      window.wait_for_exit(1m)
    })

    expect saved() == "New Old" or (exit_code != 0 and saved() == "Old")
  })
}

test "a file that isn't an essay is left alone" {
  with_files([("my.essay", "Shopping")], () => {
    ended = run_command("my.essay", has_terminal: true)
    expect ended.exit_code == 1 and read_file("my.essay") == "Shopping"
  })
}

test "the student is told where their work goes when something else changes the file" {
  with_files([("draft", example)], () => {
    window = open_window("draft")
    write_file("draft", concat([example, "\n"]))
    press(
      window,
      "x{ctrl('s')}",
      "Something else changed the file, so your work is now saved in draft.copy",
    )
    press(window, ctrl('e'), "Exported to draft.copy.txt and .rtf")
    window.type_text(ctrl('q'))
    expect window.wait_for_exit(1s) == 0
    expect window.stderr() == "footnotes: the file had changed, so your work is in draft.copy\n"
    expect read_file("draft.kept/1-draft") == example.utf8_lossy()
  })
}

test "a window that was only opened to read leaves no copy when another one saves" {
  saved_essay = `{"paragraphs":[[{"text":"Old"}]],"sources":[]}`
  with_files([("my.essay", saved_essay)], () => {
    (idle, busy) = (open_window(), open_window())
    press(busy, "New ", "New Old")
    wait(3s)
    idle.type_text(ctrl('q'))
    expect idle.wait_for_exit(1s) == 0 and saved() == "New Old" and saved("my.essay.copy") is none
  })
}

test "two windows that save at once both keep their work" {
  with_no_files(() => {
    windows = [open_window(), open_window()]
    simulate(only: [], () => {
      for index, window in windows { window.type_text("Window {index}{ctrl('q')}") }
      for window in windows {
        // A window that's held up for seconds stops waiting for its turn to save, and says so.
        if window.wait_for_exit(1m) is none {
          expect screen(window).contains("again to quit")
          window.type_text(ctrl('q'))
        }

        expect window.wait_for_exit(1m) == 0
      }
    })

    expect [saved() else "", saved("my.essay.copy") else ""].sorted() == ["Window 0", "Window 1"]
  })
}

test "an essay that can't be saved isn't dropped without a warning, and is printed" {
  with_no_files(() => {
    main_host().edit_disk(disk => disk.free_bytes = 0)
    window = open_window()
    press(window, "Bread", "Not saved")
    press(window, ctrl('q'), "again to quit")
    window.type_text(ctrl('q'))
    expect window.wait_for_exit(1s) == 1 and window.stdout().contains(`"text": "Bread"`)
  })
}

test "a student who does anything else after that warning is warned again" {
  with_no_files(() => {
    main_host().edit_disk(disk => disk.free_bytes = 0)
    window = open_window()
    press(window, "Bread{ctrl('q')}", "again to quit")

    shortcuts = Shortcut.all.filter(shortcut => shortcut is not :quit)
    others: List<Text> = [" rose", left, "\t"]
    window.type_text(each(others + shortcuts.map(shortcut => key_of(shortcut))))
    window.type_text(ctrl('q'))
    expect window.wait_for_exit(1s) is none and screen(window).contains("again to quit")
    window.type_text(ctrl('q'))
    expect window.wait_for_exit(1s) == 1
  })
}
