// The tests in this folder run the real main on a simulated machine, where waiting takes no time.
// These helpers set it up, type into its windows and read its files.
import extra/tui
import server/scenarios { HostProcess, becomes_true, main_host, read_file, start_command }
import /src/export
import /src/file_format
import /src/keyboard { ctrl }
import /src/main
import /src/samples { example, notation_of, sample_essay }

pub fn with_files(files: [(Str, [u8])], scene: fn()) {
  scenarios.run(main.main, autostart: false, files: files, scene)
}

pub fn with_no_files(scene: fn()) { with_files([], scene) }

pub fn with_example(scene: fn()) { with_files([("my.essay", example)], scene) }

pub fn screen(window: HostProcess) -> Text {
  var pane = tui.Pane.new(80, 24, 0)
  _ = pane.push(window.terminal_output().bytes)
  pane.frame(0).text()
}

// Types the keys, and waits for the screen to show the text.
pub fn press(window: HostProcess, keys: Str, expected: Str) {
  window.type_text(keys)
  expect becomes_true(3s, () => screen(window).contains(expected))
}

pub fn open_window(name: Str = "my.essay") -> HostProcess {
  window = start_command(name, has_terminal: true)
  press(window, "", "Notes")
  window
}

// Opens the essay, types the keys and quits.
pub fn sit(keys: Str) {
  window = open_window()
  window.type_text("{keys}{ctrl('q')}")
  expect window.wait_for_exit(1s) == 0
}

pub fn saved(name: Str = "my.essay") -> Text? {
  notation_of(file_format.decode(try read_file(name)).body)
}

// Returns the name and the contents of each export that's there.
pub fn present_exports() -> List<(Text, Text)> {
  ["my.essay.txt", "my.essay.rtf"].filter_map(name => (copy name, try read_file(name)))
}

// Returns the name and the contents of each file in my.essay.kept.
pub fn kept_files() -> List<(Text, Text)> {
  files = main_host().edit_disk(disk => disk.files.filter_map((path, contents) => {
    (copy try path.cut_text("my.essay.kept/").1, contents.utf8_lossy())
  }))

  files.sorted()
}

pub fn is_in_place_or_kept(name: Str, contents: Str) -> Bool {
  read_file(name) == contents or kept_files().any(((_, kept)) => kept == contents)
}

pub type Format = txt | rtf
pub type Draft = early | late

pub fn exported(format: Format, draft: Draft) -> Text {
  paper = sample_essay(draft.name)
  if format is :txt { export.plain_text(paper) } else { export.rich_text(paper) }
}
