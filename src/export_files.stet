// The exports FILE.txt and FILE.rtf, and FILE.exported, which records what was last written to
// them.
part of essay_file

import codec
import json { Json }
import sha256
import ./export

pub data NameOfEssay { path: Path }

NameOfEssay is Shown {
  fn text(self) -> LogLine { "{@path} is an essay, so it's left alone" }
}

pub data NameOfKeptFile { path: Path }

NameOfKeptFile is Shown {
  fn text(self) -> LogLine { "{@path} is a kept file, so it's left alone" }
}

type Format = txt | rtf

fn Format.path(self, essay_path: Path) -> Path {
  match self {
    :txt => "{essay_path}.txt"
    :rtf => "{essay_path}.rtf"
  }
}

// Unlike `io.read`, this refuses a named pipe, and doesn't wait for it.
fn read_if_present(path: Path) -> List<u8>? {
  file = file_details.open_regular_file(path) catch io.Error { reason: :missing, .. } {
    return none
  }

  file.read_all()
}

// Formats go by their names here.
data ExportRecord {
  // The digest of each format's last export.
  last_exported: Map<Text, Text>,
  // The formats that haven't been replaced since the essay's file was found missing or empty. They
  // may be all that's left of the student's work.
  last_copies: List<Text> = [],
}

ExportRecord is Json { is_saved = true }

fn digest(contents: [u8]) -> Text { codec.hex(sha256.sha256(contents)) }

fn record_path(essay_path: Path) -> Path { "{essay_path}.exported" }

// Returns none if there's no record, or some other file has its name.
fn read_record(essay_path: Path) -> ExportRecord? {
  saved = read_if_present(record_path(essay_path)) catch e {
    if e.reason is :is_folder | :not_file { return none }
    fail e
  }

  json.decode_saved<ExportRecord>(try saved) catch _ { none }
}

// This fails if some other file has the record's name.
fn update_record(essay_path: Path, privacy: Privacy, change: readonly fn(edit ExportRecord)) {
  privacy.update(record_path(essay_path), found => {
    var record = ExportRecord { last_exported: Map() }
    if found is some(bytes) { record = json.decode_saved<ExportRecord>(bytes) }
    change(edit record)
    json.encode(record).into_bytes()
  })
}

fn write_export(
  essay_path: Path,
  format: Format,
  exported: Str,
  privacy: Privacy,
  edit kept: List<Path>,
) {
  path = format.path(essay_path)
  replaced = read_if_present(path)

  // Without a record that can be read there's no telling whose the file is, so it's kept.
  record = read_record(essay_path) catch _ { none }
  is_last_copy = record?.last_copies.has(format.name) else false
  if replaced is some(contents) {
    // An essay can have any name, even that of another's export.
    if file_format.is_essay(contents) or io.is_same_file(path, essay_path) {
      fail NameOfEssay { path }
    }

    is_ours = record is some(known) and known.last_exported.get(format.name) == digest(contents)
    if links_to_kept_file(path) or (not is_ours and is_kept_file(path)) {
      // If it were recorded, the next export would take it for its own.
      if contents == exported.bytes { return }
      fail NameOfKeptFile { path }
    }

    if contents != exported.bytes and (is_last_copy or not is_ours) {
      kept.push(keep(essay_path, path, contents, privacy))
    }
  }

  privacy.update(path, found => {
    // Whatever has been written there in the meantime hasn't been kept.
    if found is some(bytes) and replaced != bytes and bytes != exported.bytes {
      fail io.error(path, :changed)
    }

    copy exported.bytes
  })

  // The export is made. If it isn't recorded, the next one only keeps a file that it needn't.
  update_record(essay_path, privacy, (edit latest) => {
    latest.last_exported[format.name] = digest(exported)
    if is_last_copy and replaced != exported.bytes {
      latest.last_copies.retain(name => name != format.name)
    }
  }) catch _ {}
}

fn write_exports(essay_path: Path, paper: Essay, privacy: Privacy, edit kept: List<Path>) {
  record_loss_before_export(essay_path, privacy)
  write_export(essay_path, :txt, export.plain_text(paper), privacy, edit kept)
  write_export(essay_path, :rtf, export.rich_text(paper), privacy, edit kept)
}
