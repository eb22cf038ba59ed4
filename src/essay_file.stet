// The file that an essay is saved in, and the files beside it.
//
// - An edit is always saved. An essay with none is only saved again if its file no longer holds it.
// - The file is backed up as it was opened, just before the first edit is saved.
// - A save goes to a copy if there's a CopyReason, and the window then goes on saving there.
part backup, export_files, export_record, kept_files, lost_essay, privacy

import io
import ./essay { Essay }
import ./file_format

// A save gives up after this long if another window is saving, so that typing can go on.
const longest_wait = 2s

// Why a save left the essay's file alone, and went to a copy.
pub type CopyReason = opened_kept_file | links_to_kept_file | changed_elsewhere | loss_not_recorded

pub type EssayFile {
  // Where the essay is saved. Once there's a copy, that's the copy.
  pub readonly path: Path,
  // Why the file that was opened is left alone, if it is.
  pub readonly copy_reason: CopyReason? = none,
  // Whether `path` is a kept file. A copy that this window made among them isn't one.
  is_kept: Bool = false,
  // The essay that the file held when it was last read or written. It's none during a save, so that
  // one that fails is tried again.
  saved: Essay?,
  has_written: Bool = false,
  // What the file may contain if nobody else has changed it. A save that fails may still have been
  // made, so there can be two.
  our_contents: List<Frozen<List<u8>>>,
  // The file as it was opened, until it's kept or an edit has been saved without that.
  original: Original? = none,
  // Why there's no backup, if one couldn't be made.
  pub readonly backup_error: io.Error? = none,
  // This is remembered, since the file may be removed or replaced while it's open.
  privacy: Privacy = :usual,
}

// A file that's missing is made at the first save.
pub fn open(path: Path) -> (EssayFile, Essay) {
  contents = read_and_record_loss(path)
    else return (EssayFile { path, saved: none, our_contents: [] }, Essay.new())

  paper = file_format.decode(contents)
  original = Original { path, contents: Frozen.of(contents) }
  is_kept = is_kept_file(path)
  file = EssayFile {
    path,
    is_kept,
    saved: paper,
    our_contents: [original.contents],
    original: if is_kept { none } else { original },
    privacy: Privacy.usual.at_least_as(path),
  }

  (file, paper)
}

pub fn EssayFile.holds(self, paper: Essay) -> Bool { @saved is some(saved) and saved == paper }

pub type Occasion = asked | timer | leaving

// `warn` is called before the file is replaced, if it can't be backed up.
pub fn EssayFile.save(edit self, paper: Essay, occasion: Occasion, warn: fn(io.Error)) {
  // This is only what the window remembers. What's on the disk is tested.
  claim if succeeds { @holds(paper) }

  if not @holds(paper) {
    @save_edit(paper, warn)
  } else if @checks_file_on(occasion) {
    @save_again_if_gone(paper)
  }
}

fn EssayFile.save_edit(edit self, paper: Essay, warn: fn(io.Error)) {
  @privacy = @privacy.at_least_as(@path)
  @back_up(warn)
  @saved = none
  @write(paper)

  // If the write has failed, as on a full disk, the next save tries a failed backup again.
  (@saved, @original) = (paper, none)
}

// A window that's idle, or was only opened to read, shouldn't leave a stale copy whenever another
// one saves.
fn EssayFile.checks_file_on(self, occasion: Occasion) -> Bool {
  match occasion {
    :asked => true
    :timer => false
    :leaving => @has_written
  }
}

// The file may have been removed or changed since the last save.
fn EssayFile.save_again_if_gone(edit self, paper: Essay) {
  @privacy = @privacy.at_least_as(@path)
  @saved = none
  if @inspect_and_record_loss() is not :ours { @write(paper) }
  @saved = paper
}

// Writes the essay over its file, or else in a copy.
fn EssayFile.write(edit self, paper: Essay) {
  contents = Frozen.of(file_format.encode(paper).into_bytes())
  @overwrite(contents) catch CopyReason(reason) { @start_copy(contents, reason) }
  (@our_contents, @has_written) = ([contents], true)
}

// Fails with a CopyReason if the file has to be left alone.
fn EssayFile.overwrite(edit self, contents: Frozen<List<u8>>) {
  if @is_kept { fail CopyReason.opened_kept_file }
  if links_to_kept_file(@path) { fail CopyReason.links_to_kept_file }
  was_lost = record_loss_before_save(@path, @privacy)

  // An update keeps the file's own mode, but only if it's still there.
  if was_lost and @privacy is :owner_only and io.stat(@path) is none {
    @create(contents)
  } else {
    @update(contents, was_lost)
  }
}

fn EssayFile.create(edit self, contents: Frozen<List<u8>>) {
  @our_contents = [contents]
  @privacy.save_new(@path, contents) catch io.Error { reason: :exists, .. } {
    fail CopyReason.changed_elsewhere
  }
}

fn EssayFile.update(edit self, contents: Frozen<List<u8>>, is_loss_recorded: Bool) {
  var ours = copy @our_contents
  io.update(@path, wait: longest_wait, found => {
    if is_lost(found?.size) and not is_loss_recorded { fail CopyReason.loss_not_recorded }
    if condition(found, ours) is :changed_elsewhere { fail CopyReason.changed_elsewhere }

    ours.retain(known => found is some(bytes) and known.value == bytes)
    ours.push(contents)
    contents.value
  }) catch io.Error(error) {
    @our_contents = ours
    fail error
  }
}

fn EssayFile.start_copy(edit self, contents: [u8], reason: CopyReason) {
  var path: Path = "{@path}.copy"
  loop {
    @privacy.save_new(path, contents) catch io.Error { reason: :exists, .. } {
      path = "{path}.copy"
      continue
    }

    (@path, @is_kept, @copy_reason) = (path, false, @copy_reason else reason)
    return
  }
}

type Condition = ours | missing | changed_elsewhere

fn condition(found: [u8]?, ours: [Frozen<List<u8>>]) -> Condition {
  contents = found else return :missing
  if ours.any(known => known.value == contents) { :ours } else { :changed_elsewhere }
}

fn EssayFile.inspect_and_record_loss(self) -> Condition {
  condition(read_and_record_loss(@path, @privacy), @our_contents)
}

// The exports beside a file that someone else has changed are theirs. An essay that can't be saved
// may still be exported, as long as that hasn't happened.
pub fn EssayFile.export(edit self, paper: Essay, edit report: ExportReport, warn: fn(io.Error)) {
  if @inspect_and_record_loss() is :changed_elsewhere { @save(paper, :asked, warn) }
  write_exports(@path, paper, @privacy.at_least_as(@path), edit report)
}

// Exports the essay that's saved at `path`, which has to exist.
pub fn export_saved(path: Path, edit report: ExportReport) {
  contents = read_and_record_loss(path) else fail io.error(path, :missing)
  paper = file_format.decode(contents)
  write_exports(path, paper, Privacy.usual.at_least_as(path), edit report)
}
