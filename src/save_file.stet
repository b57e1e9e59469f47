// The file that keeps the player's progress, and the lock that keeps a second game away from it.
import cores
import file_changes
import file_details
import io
import sha256
import tasks
import ./app { App }
import ./restore
import ./save

// This has room for about a million undo steps.
const max_size = 16_000_000

// A disk that takes longer than this over one step has stopped answering.
const patience = 10s

pub table Refusal | message: LogLine {
  damaged         | "it's damaged"
  in_use          | "it's in use by another game"
  too_large       | "your park is too large to save"
  no_answer       | "the disk isn't answering"
}

pub Refusal is Shown {
  fn text(self) -> LogLine { @message }
}

pub type SaveFile {
  pub readonly path: Path,
  folder: Path,
  // Where the path led when the game started. That's the path itself, unless it was a link.
  target: Text,
  lock: io.Lock? = none,
  // What this game opened the file with, or last wrote to it. That still counts while the file is
  // missing, since it may come back.
  known: List<u8>? = none,
  // The digests of the writes that have failed since then. The file may hold one all the same.
  unconfirmed: Set<[u8; 32]> = Set(),
}

// Returns the file, which stays in use until it's dropped, and the park that it holds. The seed
// chooses the new orders.
pub fn open(path: Path, folder: Path, seed: u64) -> (SaveFile, App) {
  claim never uses files except [files.read, io.make_folders, io.lock]

  // This comes first, so that no folder or lock is made for what can't be a save.
  on_disk(() => refuse_unless_file(path))

  var file = SaveFile { path, folder, target: on_disk(() => target_of(path)) }
  file.reserve()
  contents = on_disk(() => read_contents(path)) else return (file, App.new(seed))
  saved = save.decode(contents) else fail Refusal.damaged
  park = restore.park_from(saved, seed) else fail Refusal.damaged
  file.known = contents
  (file, park)
}

// Every call on a file goes through this. It's made on another thread, so that keys don't wait for
// the disk, and is given up if the disk doesn't answer.
fn on_disk<R: Owned>(step: concurrent fn() -> R fails io.Error | Refusal) -> R {
  tasks.limit_waits(patience, () => cores.without_blocking(step)) catch cores.Interrupted(_) {
    fail Refusal.no_answer
  }
}

fn target_of(path: Path) -> Text { file_details.resolve_link(path).display() }

// This is the one test for "that isn't a file". It follows links, and is none if they lead to a
// file or to nothing.
fn why_not_file(path: Path) -> io.Error? {
  if path.display().ends_with("/") { return io.error(path, :is_folder) }
  match (try io.stat(path)).kind {
    :file => none
    :folder => io.error(path, :is_folder)
    else => io.error(path, :not_file)
  }
}

// Reading a pipe or a device might never end.
fn refuse_unless_file(path: Path) {
  if why_not_file(path) is some(reason) { fail reason }
}

// Returns none if the file is missing.
fn read_contents(path: Path) -> List<u8>? {
  refuse_unless_file(path)

  // Unlike `io.open`, this won't wait on a pipe that has arrived since.
  opened = file_details.open_regular_file(path) catch io.Error { reason: :missing, .. } {
    return none
  }

  opened.read_all(max_size) catch io.Error { reason: :too_large, .. } { fail Refusal.damaged }
}

// Makes the folder and takes the lock, if either is missing.
fn SaveFile.reserve(edit self) {
  (path, folder, has_lock) = (@path, @folder, @lock is not none)

  // `stat` follows links. One that leads nowhere, as to an unplugged drive, can't be made a folder.
  on_disk(() => if io.stat(folder) is none { io.make_folders(folder) })
  if on_disk(() => new_lock(path, has_lock)) is some(lock) { @lock = lock }
}

// Returns none if the lock that this game has is still there, or if it can't have one.
fn new_lock(path: Path, has_lock: Bool) -> io.Lock? {
  // The lock has a file of its own, since each write replaces the save. It's beside the real file,
  // so that a game that's started through a link finds it too.
  lock_path: Path = "{file_details.resolve_link(path)}.lock"
  if has_lock and io.exists(lock_path) { return none }

  // A folder that's read-only or full can't be given a lock, and the game goes on without one.
  // `write` still won't replace what another game has saved.
  io.lock(lock_path, wait: 0s) catch e {
    if e.reason is :busy { fail Refusal.in_use }
    return none
  }
}

// Replaces the file in one step, unless it has these contents already.
pub fn SaveFile.write(edit self, contents: [u8]) {
  claim never uses files except [
    files.read,
    io.make_folders,
    io.lock,
    file_changes.Snapshot.replace_if_unchanged,
  ]

  if contents.size > max_size { fail Refusal.too_large }
  found = @snapshot_if_own()
  if found.bytes == contents and @unconfirmed.is_empty() { return }
  if found.bytes is none or @lock is none { @reserve() }

  replace_or_give_up(@path, found, contents) catch e {
    @unconfirmed.add(sha256.sha256(contents))
    fail e
  }

  (@known, @unconfirmed) = (contents, Set())
}

// The game never writes over what it didn't read or write, and this is where that's decided. It
// returns what's in the file's place if the game may replace that, and fails if not.
fn SaveFile.snapshot_if_own(self) -> file_changes.Snapshot {
  path = @path
  bytes: List<u8>? = match take on_disk(() => look_at(path)) {
    :nothing => none
    // The game was started through this link, and its save is yet to be made or has been removed.
    :broken_link(target) if target == @target => none
    :broken_link(_) => fail io.error(path, :not_file)
    :file(held) if @known == held or @unconfirmed.has(sha256.sha256(held)) => held
    :file(_) => fail io.error(path, :changed)
  }

  file_changes.Snapshot { bytes }
}

type Occupant = nothing | broken_link(target: Text) | file(List<u8>)

fn look_at(path: Path) -> Occupant {
  if take read_contents(path) is some(held) { return :file(held) }
  if io.exists(path) { :broken_link(target_of(path)) } else { :nothing }
}

// Replacing reads the file again, and would wait on a pipe that had arrived in the meantime. So
// it's given up as soon as the path has something that isn't a file.
fn replace_or_give_up(path: Path, found: file_changes.Snapshot, contents: [u8]) {
  tasks.cancel_when(
    () => on_disk(() => found.replace_if_unchanged(path, contents)),
    () => wait_until_not_file(path),
  )
}

// This also returns if the task is canceled.
fn wait_until_not_file(path: Path) {
  while tasks.sleep(100ms) is :woke {
    // If the disk is failing, the write will say so itself.
    reason = on_disk(() => why_not_file(path)) catch _ { none }
    if reason is not none { return }
  }
}
