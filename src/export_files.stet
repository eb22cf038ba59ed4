// Writes the exports FILE.txt and FILE.rtf, and keeps what they'd otherwise destroy.
part of essay_file

import ./export

pub data NameOfEssay { path: Path }

NameOfEssay is Shown {
  fn text(self) -> LogLine { "{@path} is an essay, so it's left alone" }
}

pub data NameOfKeptFile { path: Path }

NameOfKeptFile is Shown {
  fn text(self) -> LogLine { "{@path} is a kept file, so it's left alone" }
}

// This is filled in as an export goes, since one that fails may already have kept a file.
pub data ExportReport {
  kept: List<Path> = [],
  // How many were left out. It's 0 unless both files were exported.
  empty_notes: Int = 0,
}

type Format = txt | rtf

fn Format.path(self, essay_path: Path) -> Path {
  match self {
    :txt => "{essay_path}.txt"
    :rtf => "{essay_path}.rtf"
  }
}

// Unlike `io.read`, this refuses a named pipe, and doesn't wait for it.
fn read_if_present(path: Path) -> List<u8>? {
  file = file_details.open_regular_file(path) catch io.Error { reason: :missing, .. } {
    return none
  }

  file.read_all()
}

// The file that already has an export's name.
type Occupant =
  | essay
  | kept_file
  // These are both the program's last export, untouched. It's a last copy if the essay has been
  // lost since.
  | own_export
  | last_copy
  // It's the student's own file, or an export that they've corrected, or there's no telling.
  | other

type Treatment = replace | keep_first | skip | refuse_essay | refuse_kept_file

// `is_same` is whether the file already has the bytes that are being exported. A kept file is
// skipped even then, because if it were recorded, the next export would take it for its own.
table treatment(occupant: Occupant, is_same: Bool) -> Treatment {
  :essay               | _     => :refuse_essay
  :kept_file           | true  => :skip
  :kept_file           | false => :refuse_kept_file
  :own_export          | _     => :replace
  :last_copy or :other | true  => :replace
  :last_copy or :other | false => :keep_first
}

fn identify(essay_path: Path, format: Format, contents: [u8], record: ExportRecord) -> Occupant {
  path = format.path(essay_path)

  // An essay can have any name, even that of another's export.
  if file_format.is_essay(contents) or io.is_same_file(path, essay_path) { return :essay }
  if links_to_kept_file(path) { return :kept_file }
  if record.is_last_export(format, contents) {
    return if record.is_last_copy(format) { :last_copy } else { :own_export }
  }

  if is_kept_file(path) { :kept_file } else { :other }
}

// Fails if something else has been written there since `seen` was read, as that hasn't been kept.
fn replace_export(path: Path, seen: [u8]?, exported: Str, privacy: Privacy) {
  privacy.update(path, found => {
    if found is some(bytes) and seen != bytes and bytes != exported.bytes {
      fail io.error(path, :changed)
    }

    copy exported.bytes
  })
}

fn write_export(
  essay_path: Path,
  format: Format,
  exported: Str,
  privacy: Privacy,
  edit kept: List<Path>,
) {
  path = format.path(essay_path)
  found = read_if_present(path)
  is_same = found == exported.bytes

  // Without a record that can be read, no file counts as the program's own.
  record = (read_record(essay_path) catch _ { none }) else ExportRecord.new()
  if found is some(contents) {
    match treatment(identify(essay_path, format, contents, record), is_same) {
      :replace => {}
      :keep_first => kept.push(keep(essay_path, path, contents, privacy))
      :skip => return
      :refuse_essay => fail NameOfEssay { path }
      :refuse_kept_file => fail NameOfKeptFile { path }
    }
  }

  replace_export(path, found, exported, privacy)

  // The export is made. If it isn't recorded, the next one only keeps a file that it needn't.
  replaced_last_copy = record.is_last_copy(format) and not is_same
  record_export(essay_path, privacy, format, exported, replaced_last_copy) catch _ {}
}

fn write_exports(essay_path: Path, paper: Essay, privacy: Privacy, edit report: ExportReport) {
  record_loss_before_export(essay_path, privacy)
  write_export(essay_path, :txt, export.plain_text(paper), privacy, edit report.kept)
  write_export(essay_path, :rtf, export.rich_text(paper), privacy, edit report.kept)
  report.empty_notes = paper.empty_note_count()
}
