// What the student is told about their files. The screen says it while the essay is open, and the
// log says it after quitting, or for --export.
import io
import system
import ./essay_file { CopyReason, EssayFile, ExportReport }

pub type Notice = no_backup(io.Error) | in_copy(Cause, Path) | kept(Path) | left_out(Int)

pub table Cause | on_screen: Str                    | in_log: LogLine {
  kept_file     | "You opened a kept file"          | "you opened a kept file"
  changed       | "Something else changed the file" | "the file had changed"
}

table cause_of(reason: CopyReason) -> Cause {
  :opened_kept_file => :kept_file
  :links_to_kept_file or :changed_elsewhere or :loss_not_recorded => :changed
}

pub fn of_backup(file: EssayFile) -> Notice? { :no_backup(try file.backup_error) }

pub fn of_copy(file: EssayFile) -> Notice? { :in_copy(cause_of(try file.copy_reason), file.path) }

pub fn of_export(report: ExportReport) -> List<Notice> {
  var notices = report.kept.map(path => Notice.kept(path))

  // An empty note is a reference that's still owed.
  if report.empty_notes > 0 { notices.push(:left_out(report.empty_notes)) }
  notices
}

pub fn Notice.on_screen(self) -> Text {
  match self {
    :no_backup(error) => "There's no backup: {error}"
    :in_copy(cause, path) => "{cause.on_screen}, so your work is now saved in {path.display()}"
    :kept(path) => "Kept the old file as {path.display()}"
    :left_out(count) => "Left out {count.with_noun("empty note")}."
  }
}

pub fn Notice.in_log(self) -> LogLine {
  match self {
    :no_backup(error) => "footnotes: there's no backup: {error}"
    :in_copy(cause, path) => "footnotes: {cause.in_log}, so your work is in {path}"
    :kept(path) => "footnotes: kept the old file as {path}"
    :left_out(_) => system.unquoted_line(@on_screen())
  }
}
