// Keeps an essay's file as it was opened, before the window's first edit replaces it.
part of essay_file

type Original { path: Path, contents: Frozen<List<u8>> }

// Another window keeps the file before it changes it, but another program doesn't.
fn EssayFile.is_kept_by_another(self, original: Original) -> Bool {
  (@copy_reason is not none or @inspect_and_record_loss() is :changed_elsewhere)
    and has_kept(original.path, original.contents)
}

// The save goes on without a backup that fails, so `warn` is told of the first failure at once.
fn EssayFile.back_up(edit self, warn: fn(io.Error)) {
  original = @original else return
  if not (@is_kept_by_another(original) catch _ { false }) {
    _ = keep(original.path, original.path, original.contents, @privacy) catch e {
      if @backup_error is none { warn(e.cause) }
      @backup_error = e.cause
      return
    }
  }

  (@original, @backup_error) = (none, none)
}
