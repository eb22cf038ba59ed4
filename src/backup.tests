import system { FakeDisk, FakeLog }
import ./samples { sample_essay }

with Fs, Disk, FileInfo, FileControl = FakeDisk.new(), Log = FakeLog.new()

test "a backup that failed along with its save is tried again, and otherwise isn't" {
  write_sample("e", "A")
  var file = open("e").0
  Fs.free_bytes = 0
  expect file.save_sample("B") fails io.Error { reason: :full, .. }
  Fs.free_bytes = 1_000_000
  file.save_sample("B")
  expect on_disk("e.kept/1-e") == "A" and file.backup_error is none

  file = open("e").0
  Fs.denied = ["e.kept"]
  file.save_sample("C")
  Fs.denied = []
  file.save_sample("D")
  expect io.list_names("e.kept") == ["1-e"] and file.backup_error is not none
}

test "a backup that keeps failing is warned of only once" {
  write_sample("e", "A")
  var file = open("e").0, warnings = 0
  Fs.free_bytes = 0
  for _ in 0..2 {
    file.save(sample_essay("B"), :timer, _ => { warnings += 1 }) catch io.Error(_) {}
  }

  expect warnings == 1 and on_disk("e") == "A"
}

test "a window that saves a copy doesn't keep what another window has kept" {
  write_sample("e", "A")
  var first = open("e").0, second = open("e").0
  first.save_sample("B")
  second.save_sample("C")
  expect io.list_names("e.kept") == ["1-e"] and on_disk("e.kept/1-e") == "A"
}
