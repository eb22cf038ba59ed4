// An export leaves out empty notes, and says how many.
import server/scenarios { read_file, run_command, write_file }
import /src/keyboard { ctrl, ctrl_end }
import /src/rtf_reader { read_rtf }
import /src/samples { sample_file }
import ./machine {
  open_window, present_exports, press, saved, screen, sit, with_example, with_files, with_no_files,
}

with scenarios

const two_empty_notes = "Bread rose.[] Riots followed.[  ]"

test "an empty note stays in the essay, and is left out of the exports until it's filled in" {
  with_example(() => {
    expect run_command("my.essay --export").stderr == ""
    (untouched, opened) = (present_exports(), saved() else "")

    first = open_window()
    press(first, "{ctrl_end}{ctrl('n')}\r{ctrl('e')}", "Left out 1 empty note.")
    expect screen(first).contains("authority.[5][6]") and present_exports() == untouched
    first.type_text(ctrl('q'))
    expect first.wait_for_exit(1s) == 0 and saved() == "{opened}[]"

    second = open_window()
    press(second, "{ctrl_end}\tCheck this.\r{ctrl('e')}", "Exported")
    plain = read_file("my.essay.txt") else ""
    expect plain.contains("authority.[5][6]\n")
    expect plain.contains("\n6. Check this.\n\nBibliography")
    expect not screen(second).contains("Left out")
  })
}

test "--export says how many empty notes it left out, and leaves the essay alone" {
  with_no_files(() => {
    sit("Bread rose.{ctrl('n')}\r Riots followed.{ctrl('n')}  \r")
    before = read_file("my.essay")
    ended = run_command("my.essay --export")
    expect ended.exit_code == 0 and ended.stdout == ""
    expect ended.stderr == "Left out 2 empty notes.\n"
    expect read_file("my.essay.txt") == "Bread rose. Riots followed.\n"
    expect read_file("my.essay.rtf") is some(rtf) and read_rtf(rtf).footnotes.is_empty()
    expect read_file("my.essay") == before and saved() == two_empty_notes
  })
}

test "a note of just a mark isn't counted as left out" {
  with_files([("my.essay", sample_file("Bread rose.[?]"))], () => {
    ended = run_command("my.essay --export")
    expect ended.exit_code == 0 and ended.stderr == ""
  })
}

test "a note of just a zero-width space isn't empty" {
  with_files([("my.essay", sample_file("Bread.[\u{200b}][ ]"))], () => {
    expect run_command("my.essay --export").stderr == "Left out 1 empty note.\n"
    expect read_file("my.essay.txt") == "Bread.[1]\n\nNotes\n\n1. \u{200b}\n"
  })
}

test "the screen has room for what was exported, kept and left out" {
  with_files([("draft", sample_file(two_empty_notes))], () => {
    names: List<Text> = each(["draft.txt"], ["draft.txt", "draft.rtf"])
    for name in names { write_file(name, "mine") }
    window = open_window("draft")
    press(window, ctrl('e'), "Left out 2 empty notes.")
    expect screen(window).contains("Exported to draft.txt and .rtf")
    for index, name in names {
      expect screen(window).contains("Kept the old file as draft.kept/{index + 1}-{name}")
    }
  })
}

test "an export that fails says nothing of empty notes" {
  with_files([("my.essay", sample_file(two_empty_notes))], () => {
    write_file(each("my.essay.txt", "my.essay.rtf"), sample_file("Another"))
    ended = run_command("my.essay --export")
    expect ended.exit_code == 1 and not ended.stderr.contains("Left out")
    window = open_window()
    press(window, ctrl('e'), "Can't export")
    expect not screen(window).contains("Left out")
  })
}
