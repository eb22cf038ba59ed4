// Writes files that only their owner can read, when that's true of what they're made from.
part of essay_file

import file_details

type Privacy = usual | owner_only

// Returns the stricter of this and the privacy of the file, which may be missing.
fn Privacy.at_least_as(self, path: Path) -> Privacy {
  metadata = file_details.metadata(path, follow: true) else return self
  if (metadata.mode & 0o044) == 0 { :owner_only } else { self }
}

fn Privacy.save_new(self, path: Path, contents: [u8]) {
  match self {
    :usual => io.save_new(path, contents, wait: longest_wait)
    :owner_only => io.save_new_private(path, contents, wait: longest_wait)
  }
}

fn Privacy.update<E>(self, path: Path, change: readonly fn([u8]?) -> List<u8> fails E | io.Error) {
  match self {
    :usual => io.update(path, wait: longest_wait, change)
    :owner_only => io.update_private(path, wait: longest_wait, change)
  }
}

fn Privacy.make_folder(self, folder: Path) {
  // For a folder that others can already read, the private call would print over the screen.
  if self is :owner_only and not io.exists(folder) {
    io.make_private_folders(folder)
  } else {
    io.make_folders(folder)
  }
}
