// What's made from a private essay is private.
import file_details
import server/scenarios { main_host, run_command }
import /src/keyboard { ctrl }
import ./machine { sit, with_example }

with scenarios

fn make_private(path: Path) {
  main_host().edit_disk(disk => with Fs, Disk, FileInfo, FileControl = edit disk {
    file_details.chmod(path, 0o600) catch e { panic("{e}") }
  })
}

fn mode_of(path: Path) -> Int? {
  main_host().edit_disk(disk => with Fs, Disk, FileInfo, FileControl = edit disk {
    (file_details.metadata(path, follow: true)?.mode) catch e { panic("{e}") }
  })
}

test "nobody else can read the exports or the backup of a private essay" {
  with_example(() => {
    make_private("my.essay")
    if each(true, false) {
      sit("x{ctrl('e')}")
    } else {
      sit("x")
      expect run_command("my.essay --export").exit_code == 0
    }

    paths: List<Path> = ["my.essay", "my.essay.txt", "my.essay.rtf", "my.essay.kept/1-my.essay"]
    for path in paths { expect mode_of(path) == 0o600 }
  })
}
