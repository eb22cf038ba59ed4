// The folder FILE.kept, which has what a save or an export would otherwise have destroyed.
part of essay_file

import big { Nat }

pub data NotKept { path: Path, cause: io.Error }

NotKept is Shown {
  fn text(self) -> LogLine { "{@path} can't be kept: {@cause}" }
}

fn kept_folder(essay_path: Path) -> Path { "{essay_path}.kept" }

// Returns the N of a name of the form N-NAME.
fn kept_number(name: Str) -> Nat? {
  (digits, some(_)) = name.cut('-') else return none
  Nat.parse_decimal(digits)
}

fn is_kept_path(path: Str) -> Bool {
  var names = List<Str>()
  for name in path.split('/') {
    match name {
      "" | "." => {}
      ".." => _ = names.pop()
      else => names.push(name)
    }
  }

  names.last_items(2) is [folder, name]
    and folder.ends_with(".kept")
    and kept_number(name) is not none
}

// A link may lead to a folder of kept files, or be the only thing that's named like one. The file
// has to exist.
fn is_kept_file(path: Path) -> Bool {
  is_kept_path(path.display()) or is_kept_path(io.real_path(path))
}

// A copy or an export that's made among kept files is named like one. It can still be written
// again, unless a link to one has taken its place.
fn links_to_kept_file(path: Path) -> Bool {
  file_details.metadata(path, follow: false)?.kind == :link
    and io.exists(path)
    and is_kept_file(path)
}

fn next_number(names: [Text]) -> Nat {
  var highest = Nat.zero()
  for name in names {
    number = kept_number(name) else continue
    if number.compare(highest) > 0 { highest = number }
  }

  highest.add(Nat.from_u64(1))
}

// Keeps `contents`, which were read from `path`, in the essay's folder, and returns where.
fn keep(essay_path: Path, path: Path, contents: [u8], privacy: Privacy) -> Path {
  folder = kept_folder(essay_path)
  {
    name = path.name() else fail io.error(path, :invalid)
    privacy.make_folder(folder)

    // Without this, two windows could give the same number to files of different names.
    _lock = io.lock("{folder}/", wait: longest_wait)
    number = next_number(io.list_names(folder)).decimal()
    kept: Path = "{folder}/{number}-{name}"
    privacy.at_least_as(path).save_new(kept, contents)
    kept
  } catch cause {
    fail NotKept { path, cause }
  }
}

fn has_kept(essay_path: Path, contents: [u8]) -> Bool {
  folder = kept_folder(essay_path)
  for entry in io.list(folder) {
    if entry.stat.kind is not :file or entry.stat.size != contents.size { continue }
    if io.read("{folder}/{entry.name}") == contents { return true }
  }

  false
}
