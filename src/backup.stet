// Keeps an essay's file as it was opened, before the window's first edit replaces it.
part of essay_file

type Original { path: Path, contents: Frozen<List<u8>> }

// Another window keeps the file before it changes it, but another program doesn't.
fn EssayFile.is_kept_by_another(self, original: Original) -> Bool {
  (@copy_reason is not none or @inspect_and_record_loss() is :changed_elsewhere)
    and has_kept(original.path, original.contents)
}

fn EssayFile.back_up(edit self) {
  original = @original else return
  if not (@is_kept_by_another(original) catch _ { false }) {
    _ = keep(original.path, original.path, original.contents, @privacy) catch e {
      // A kill could come between the save and the next frame, and a log line would be held back
      // until the screen is gone.
      if @backup_error is none {
        io.print_error("footnotes: saving with no backup: {e.cause}")
      }

      @backup_error = e.cause
      return
    }
  }

  (@original, @backup_error) = (none, none)
}
