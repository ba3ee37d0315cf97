// Saves the file, and the list of its changed offsets.
import file_changes { Snapshot }
import file_details
import io
import ./changes
import ./version { Version }

const set_id_bits = 0o6000

pub type Storage {
  file: Path,
  pub readonly list: Path,
  // What the file was last known to hold.
  saved: Frozen<Version>,
  // What the last save tried to write. A save that fails may still have replaced the file.
  attempted: Frozen<Version>,
  // What the file was last given, if the list hasn't been saved since.
  unlisted: Frozen<Version>? = none,
  // What this run last wrote to the list.
  listed: Frozen<Text> = Frozen.of(""),
  // Set from the start of a save until it has succeeded.
  is_unfinished: Bool = false,
}
  claim @is_unfinished or @unlisted is none

pub type SaveError = changed_by_another | file_failed(io.Error) | list_failed(io.Error)

pub fn SaveError.message(self) -> Text {
  match self {
    :changed_by_another => "Not saved: another program has changed or removed the file."
    :file_failed(error) => "The save failed: {error}"
    :list_failed(error) => "The file is saved, but its list isn't: {error}"
  }
}

pub fn Storage.new(take file: Path, take list: Path, opened: Frozen<Version>) -> Storage {
  Storage { file, list, saved: opened, attempted: opened }
}

pub fn Storage.needs_save(self, version: Frozen<Version>) -> Bool {
  // There's always something to save while an edit or a list is unsaved.
  claim result or (version.changes == @saved.changes and @unwritten_list() is none)

  @is_unfinished or version.changes != @saved.changes
}

// Says what a save would cost the user, going by the disk as it is now.
pub fn Storage.warnings(self) -> List<Text> {
  file = file_details.metadata(@file, true) catch error { fail SaveError.file_failed(error) }

  // If the file is missing, the save itself is refused.
  var warnings = List<Text>()
  if file is some(found) {
    if (found.mode & set_id_bits) != 0 { warnings.push("The file's set-id bit will be cleared.") }
    if found.links > 1 {
      warnings.push("The file's other hard links will keep the old bytes.")
    }
  }

  if @has_other_list() {
    warnings.push("The list in {@list.display()} will be replaced.")
  }

  warnings
}

// If the list's place can't be read, it may hold anything.
fn Storage.has_other_list(self) -> Bool {
  place = io.stat(@list) catch _ { return true }
  match place?.kind {
    // A device, such as /dev/null or a terminal, is written to and not replaced.
    none | some(:char_device) => false
    else => not @list_holds(@listed) and not @list_holds("")
  }
}

// Whether the list is known to be a file with just this text.
fn Storage.list_holds(self, text: Str) -> Bool {
  // Reading a pipe or a terminal would wait for input.
  (io.stat(@list)?.kind == :file and io.read(@list, max_bytes: text.size) == text.bytes) catch _ {
    false
  }
}

// The file is written first, so that the list never names a change that wasn't made.
pub fn Storage.save(edit self, version: Frozen<Version>) {
  claim never uses files except [files.read, Snapshot.replace_if_unchanged, io.save]

  // The file gets exactly this version, and only if it held what this program last read or wrote.
  claim before Snapshot.replace_if_unchanged(found, path, bytes) {
    identical(path, old @file)
      and bytes == version.bytes
      and (found.bytes == old @saved.bytes or found.bytes == old @attempted.bytes)
  }

  claim before io.save(path, text) {
    Snapshot.replace_if_unchanged returned _
      and identical(path, old @list)
      and text == changes.listing(version.changes)
  }

  claim if succeeds { io.save returned _ and @saved.bytes == version.bytes }
  claim @is_unfinished == fails

  // Once the file is written, its list is either saved or kept to be printed. A save that doesn't
  // get as far as writing keeps the list that an earlier one couldn't save.
  claim if Snapshot.replace_if_unchanged returned _ {
    @unwritten_list() == if succeeds { none } else { changes.listing(version.changes) }
  }

  claim if Snapshot.replace_if_unchanged never called { @unwritten_list() == old @unwritten_list() }

  // Another program's bytes are never taken for this one's.
  claim every known in [@saved.bytes, @attempted.bytes] {
    known == version.bytes or known == old @saved.bytes or known == old @attempted.bytes
  }

  @is_unfinished = true

  // A signal cancels this task, which would otherwise stop it between the file and its list.
  as_cleanup(() => {
    @replace_file(version) catch error {
      if error.reason is :changed { fail SaveError.changed_by_another }
      fail SaveError.file_failed(error)
    }

    @replace_list(changes.listing(version.changes)) catch error {
      fail SaveError.list_failed(error)
    }
  })

  @unlisted = none
  @is_unfinished = false
}

fn Storage.replace_file(edit self, version: Frozen<Version>) {
  proved require @is_unfinished

  found = file_changes.snapshot(@file)
  if found.bytes == @attempted.bytes { @saved = @attempted }
  if found.bytes != @saved.bytes { fail io.error(@file, :changed) }

  @attempted = version
  found.replace_if_unchanged(@file, version.bytes) catch error {
    // It may have failed after the rename.
    if found.bytes != version.bytes and @may_hold(version.bytes) { @unlisted = version }
    fail error
  }

  @saved = version
  @unlisted = version
}

fn Storage.replace_list(edit self, take text: Text) {
  io.save(@list, text) catch error {
    // It may have failed after the rename.
    if @list_holds(text) { @listed = Frozen.of(text) }
    fail error
  }

  @listed = Frozen.of(text)
}

// If the file can't be read, it may hold anything.
fn Storage.may_hold(self, bytes: [u8]) -> Bool {
  found = file_changes.snapshot(@file) catch _ { return true }
  found.bytes == bytes
}

// Returns the list of changes if the file was written without it.
pub fn Storage.unwritten_list(self) -> Text? { changes.listing((try @unlisted).changes) }
