// Ctrl-E and --export, from the saved essay to the two files.
import server/scenarios { main_host, read_file, run_command, write_file }
import /src/keyboard { ctrl }
import /src/rtf_reader { read_rtf }
import ./machine { open_window, present_exports, press, with_files, with_no_files }

with scenarios

test "Ctrl-E and --export write the same files" {
  with_no_files(() => {
    window = open_window()
    press(window, "Bread.{ctrl('n')}Dear{ctrl('e')}", "Exported to my.essay.txt")
    exports = present_exports()
    expect exports[0].1 == "Bread.[1]\n\nNotes\n\n1. Dear\n"
    expect read_rtf(exports[1].1).footnotes == ["[1] Dear"]

    for name in ["my.essay.txt", "my.essay.rtf"] { write_file(name, "stale") }
    expect run_command("my.essay --export").exit_code == 0
    expect present_exports() == exports
  })
}

test "an export that fails says so" {
  with_no_files(() => {
    expect run_command("my.essay --export").exit_code == 1 and read_file("my.essay.txt") is none
    main_host().edit_disk(disk => disk.free_bytes = 0)
    press(open_window(), "Bread{ctrl('e')}", "Can't export")
  })
}

test "a saved essay's editors and suffixes are read from the names as they were typed" {
  saved_essay = `{"paragraphs":[[{"note":[{"cite":{"source":0}}]}]],`
    + `"sources":[{"kind":"book","authors":"","editors":"Henry Gates, Jr.","title":"Race"}]}`
  with_files([("my.essay", saved_essay)], () => {
    expect run_command("my.essay --export").exit_code == 0
    expect read_file("my.essay.txt")
      == "[1]\n\nNotes\n\n1. Henry Gates Jr., ed., Race.\n\nBibliography\n\nGates, Henry, Jr., ed. Race.\n"
  })
}

test "control characters in a hand-edited note are exported as spaces" {
  edited = `{"paragraphs":[[{"text":"Bread."},{"note":[{"text":"a\nb\u001bc"}]}]],"sources":[]}`
  with_files([("my.essay", edited)], () => {
    expect run_command("my.essay --export").exit_code == 0
    expect read_file("my.essay.txt") == "Bread.[1]\n\nNotes\n\n1. a b c\n"
    expect read_file("my.essay.rtf") is some(rtf) and read_rtf(rtf).footnotes == ["[1] a b c"]
    expect read_file("my.essay") == edited
  })
}
