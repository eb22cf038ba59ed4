// An essay is lost if its file is missing or has no bytes. Its exports may then be the last copies
// of the student's work, so the loss is recorded in FILE.exported, and the next export keeps them.
//
// Reading, saving and exporting each record a loss that they find. If that fails, only a step that
// could cost the student those exports is held back.
part of essay_file

// `size` is none for a file that's missing.
fn is_lost(size: Size?) -> Bool { size is none | some(0) }

// This doesn't read the file, which may be large. A pipe has no size, but isn't a lost essay.
fn is_lost_at(path: Path) -> Bool {
  stat = io.stat(path)
  (stat is none or stat?.kind == :file) and is_lost(stat?.size)
}

// With no record there's nothing to mark, since then any export is kept.
fn record_loss(essay_path: Path, privacy: Privacy) {
  if read_record(essay_path) is none { return }
  update_record(essay_path, privacy, (edit record) => {
    record.last_copies = Format.all.map(format => copy format.name)
  })
}

// Returns none if the file is missing. A loss is recorded at once, since the student may put an
// older essay in its place. If that fails the read goes on, as a save or an export tries again.
fn read_and_record_loss(path: Path, privacy: Privacy = :usual) -> List<u8>? {
  found: List<u8>? = io.read(path) catch io.Error { reason: :missing, .. } { none }
  if is_lost(found?.size) {
    record_loss(path, privacy) catch _ {}
  }

  found
}

// Returns whether the essay is lost. Until that's recorded it has to stay lost, or a later sitting
// wouldn't know, so the save has to go to a copy.
fn record_loss_before_save(path: Path, privacy: Privacy) -> Bool {
  if not is_lost_at(path) { return false }
  record_loss(path, privacy) catch _ { fail CopyReason.loss_not_recorded }
  true
}

// Until a loss is recorded the exports wouldn't be kept, so the export has to fail.
fn record_loss_before_export(path: Path, privacy: Privacy) {
  if is_lost_at(path) { record_loss(path, privacy) }
}
