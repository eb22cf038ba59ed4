// What needs the whole program on a terminal, and isn't about its files.
import server/scenarios { becomes_true, read_file, run_command, wait }
import /src/keyboard { ctrl }
import /src/rtf_reader { read_rtf }
import ./machine { open_window, press, saved, with_no_files }

with scenarios

test "it says so if there's no terminal" {
  with_no_files(() => {
    ended = run_command("my.essay")
    expect ended.exit_code == 1 and ended.stderr.contains("can't use the terminal")
    expect read_file("my.essay") is none
  })
}

test "Ctrl-L still redraws the whole screen, even in a dialog" {
  with_no_files(() => {
    window = open_window()
    if each(false, true) { press(window, ctrl('r'), "Sources") }
    times_drawn = window.terminal_output().count("0 words")
    window.type_text(ctrl('l'))
    expect becomes_true(1s, () => window.terminal_output().count("0 words") > times_drawn)
  })
}

test "italics are typed, switched, undone, saved and exported" {
  typed = "The _taxation populaire_ spread."
  with_no_files(() => {
    window = open_window()
    for (keys, expected) in [
      ("The {ctrl('t')}taxation populaire{ctrl('t')} spread.", typed),
      ("{ctrl('a')}{ctrl('t')}", "_The taxation populaire spread._"),
      (ctrl('t'), "The taxation populaire spread."),
      (ctrl('z').repeat(2), typed),
    ] {
      window.type_text("{keys}{ctrl('s')}")
      wait(100ms)
      expect saved() == expected
    }

    window.type_text(ctrl('q'))
    expect window.wait_for_exit(1s) == 0
    press(open_window(), ctrl('e'), "Exported")
    expect read_file("my.essay.txt") == "The taxation populaire spread.\n"
    expect read_file("my.essay.rtf") is some(rtf) and read_rtf(rtf).paragraphs == [typed]
  })
}
