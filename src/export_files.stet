// The exports FILE.txt and FILE.rtf, and FILE.exported, which records what was last written to
// them.
part of essay_file

import codec
import json { Json }
import sha256
import ./export

pub data NameOfEssay { path: Path }

NameOfEssay is Shown {
  fn text(self) -> LogLine { "{@path} is an essay, so it's left alone" }
}

pub data NameOfKeptFile { path: Path }

NameOfKeptFile is Shown {
  fn text(self) -> LogLine { "{@path} is a kept file, so it's left alone" }
}

type Format = txt | rtf

fn Format.path(self, essay_path: Path) -> Path {
  match self {
    :txt => "{essay_path}.txt"
    :rtf => "{essay_path}.rtf"
  }
}

// Unlike `io.read`, this refuses a named pipe, and doesn't wait for it.
fn read_if_present(path: Path) -> List<u8>? {
  file = file_details.open_regular_file(path) catch io.Error { reason: :missing, .. } {
    return none
  }

  file.read_all()
}

// The digest of each format's last export, by the format's name.
data ExportRecord { last_exported: Map<Text, Text> }

ExportRecord is Json { is_saved = true }

fn digest(contents: [u8]) -> Text { codec.hex(sha256.sha256(contents)) }

fn record_path(essay_path: Path) -> Path { "{essay_path}.exported" }

// Without a record that can be read there's no telling, so the answer is no.
fn is_last_export(essay_path: Path, format: Format, contents: [u8]) -> Bool {
  saved = (read_if_present(record_path(essay_path)) catch _ { none }) else return false
  record = json.decode_saved<ExportRecord>(saved) catch _ { return false }
  record.last_exported.get(format.name) == digest(contents)
}

// This fails if some other file has the record's name.
fn record_export(essay_path: Path, format: Format, exported: Str, privacy: Privacy) {
  privacy.update(record_path(essay_path), found => {
    var record = ExportRecord { last_exported: Map() }
    if found is some(bytes) { record = json.decode_saved<ExportRecord>(bytes) }
    record.last_exported[format.name] = digest(exported)
    json.encode(record).into_bytes()
  })
}

fn write_export(
  essay_path: Path,
  format: Format,
  exported: Str,
  privacy: Privacy,
  edit kept: List<Path>,
) {
  path = format.path(essay_path)
  replaced = read_if_present(path)
  if replaced is some(contents) {
    // An essay can have any name, even that of another's export.
    if file_format.is_essay(contents) or io.is_same_file(path, essay_path) {
      fail NameOfEssay { path }
    }

    if contents != exported.bytes {
      if is_kept_file(path) { fail NameOfKeptFile { path } }
      if not is_last_export(essay_path, format, contents) {
        kept.push(keep(essay_path, path, contents, privacy))
      }
    }
  }

  privacy.update(path, found => {
    // Whatever has been written there in the meantime hasn't been kept.
    if found is some(bytes) and replaced != bytes and bytes != exported.bytes {
      fail io.error(path, :changed)
    }

    copy exported.bytes
  })

  // The export is made. If it isn't recorded, the next one only keeps a file that it needn't.
  record_export(essay_path, format, exported, privacy) catch _ {}
}

fn write_exports(essay_path: Path, paper: Essay, privacy: Privacy, edit kept: List<Path>) {
  write_export(essay_path, :txt, export.plain_text(paper), privacy, edit kept)
  write_export(essay_path, :rtf, export.rich_text(paper), privacy, edit kept)
}
