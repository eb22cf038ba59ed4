// FILE.exported, which records what was last written to FILE.txt and FILE.rtf.
part of essay_file

import codec
import json { Json }
import sha256

// Formats go by their names here.
data ExportRecord {
  // The digest of each format's last export.
  last_exported: Map<Text, Text>,
  // The formats that haven't been replaced since the essay's file was found missing or empty. They
  // may be all that's left of the student's work.
  last_copies: List<Text> = [],
}

ExportRecord is Json { is_saved = true }

fn ExportRecord.new() -> ExportRecord { ExportRecord { last_exported: Map() } }

fn ExportRecord.is_last_export(self, format: Format, contents: [u8]) -> Bool {
  @last_exported.get(format.name) is some(known) and known == digest(contents)
}

fn ExportRecord.is_last_copy(self, format: Format) -> Bool { @last_copies.has(format.name) }

fn digest(contents: [u8]) -> Text { codec.hex(sha256.sha256(contents)) }

fn record_path(essay_path: Path) -> Path { "{essay_path}.exported" }

// Returns none if there's no record, or some other file has its name.
fn read_record(essay_path: Path) -> ExportRecord? {
  saved = read_if_present(record_path(essay_path)) catch e {
    if e.reason is :is_folder | :not_file { return none }
    fail e
  }

  json.decode_saved<ExportRecord>(try saved) catch _ { none }
}

// This fails if some other file has the record's name.
fn update_record(essay_path: Path, privacy: Privacy, change: readonly fn(edit ExportRecord)) {
  privacy.update(record_path(essay_path), found => {
    var record = ExportRecord.new()
    if found is some(bytes) { record = json.decode_saved<ExportRecord>(bytes) }
    change(edit record)
    json.encode(record).into_bytes()
  })
}

// Only a last copy that this export knew of and replaced stops being one. Another may have been
// recorded meanwhile.
fn record_export(
  essay_path: Path,
  privacy: Privacy,
  format: Format,
  exported: Str,
  replaced_last_copy: Bool,
) {
  update_record(essay_path, privacy, (edit record) => {
    record.last_exported[format.name] = digest(exported)
    if replaced_last_copy { record.last_copies.retain(name => name != format.name) }
  })
}
