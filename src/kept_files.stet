// The folder FILE.kept, which has what a save or an export would otherwise have destroyed.
part of essay_file

import big { Nat }

pub data NotKept { path: Path, cause: io.Error }

NotKept is Shown {
  fn text(self) -> LogLine { "{@path} can't be kept: {@cause}" }
}

fn kept_folder(essay_path: Path) -> Path { "{essay_path}.kept" }

// Takes apart a name of the form N-NAME.
fn parse_kept_name(name: Str) -> (Nat, Str)? {
  (digits, own_name) = name.cut('-')
  (try Nat.parse_decimal(digits), try own_name)
}

// A student may open a kept file, or reach one by a link. It has to exist.
fn is_kept_file(path: Path) -> Bool {
  real_path = io.real_path(path)
  (folder, some(name)) = real_path.cut_last('/') else return false
  (_, own_name) = parse_kept_name(name) else return false
  ["", ".txt", ".rtf"].any(ending => folder.ends_with("/{own_name.trim_suffix(ending)}.kept"))
}

fn next_number(names: [Text]) -> Nat {
  var highest = Nat.zero()
  for name in names {
    (number, _) = parse_kept_name(name) else continue
    if number.compare(highest) > 0 { highest = number }
  }

  highest.add(Nat.from_u64(1))
}

// Keeps `contents`, which were read from `path`, in the essay's folder, and returns where.
fn keep(essay_path: Path, path: Path, contents: [u8], privacy: Privacy) -> Path {
  folder = kept_folder(essay_path)
  {
    name = path.name() else fail io.error(path, :invalid)
    privacy.make_folder(folder)

    // Without this, two windows could give the same number to files of different names.
    _lock = io.lock("{folder}/", wait: longest_wait)
    number = next_number(io.list_names(folder)).decimal()
    kept: Path = "{folder}/{number}-{name}"
    privacy.at_least_as(path).save_new(kept, contents)
    kept
  } catch cause {
    fail NotKept { path, cause }
  }
}

fn has_kept(essay_path: Path, contents: [u8]) -> Bool {
  folder = kept_folder(essay_path)
  for entry in io.list(folder) {
    if entry.stat.kind is not :file or entry.stat.size != contents.size { continue }
    if io.read("{folder}/{entry.name}") == contents { return true }
  }

  false
}
