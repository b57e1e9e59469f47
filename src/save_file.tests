// Draws things that can happen to the save during play, and checks each write against a plain
// account of what's in the file's place.
import system { FakeDisk }

with Fs, Disk, FileInfo, FileControl = FakeDisk.new()

// The game knows its file as link/save.
const place: Path = "drive/save"
const stored: Path = "drive/stored"

type Intruder = other_file | pipe | folder | link(Target)
type Target = pipe | device | folder | nothing | itself

const intruders: List<Intruder> =
  [:other_file, :pipe, :folder] + Target.all.map(target => Intruder.link(target))

// Each of these is undone before the next, and the game tries to save in the meantime.
type Mishap =
  | nothing
  | unplugged
  // The drive's mount point stays behind, empty and read-only.
  | unmounted
  | removed
  | replaced(Intruder)
  // The first of a write's syncs comes before it takes the old file's place, and the second after.
  | failing_syncs(is_first_good: Bool)

fn Intruder.arrive(self) {
  match self {
    :other_file => io.save(place, "hello")
    :pipe => file_details.make_pipe(place, 0o600)
    :folder => io.make_folders(place)
    :link(:pipe) => file_details.make_symlink("../pipe", at: place)
    :link(:device) => file_details.make_symlink("/dev/null", at: place)
    :link(:folder) => file_details.make_symlink(".", at: place)
    :link(:nothing) => file_details.make_symlink("nowhere", at: place)
    :link(:itself) => file_details.make_symlink("save", at: place)
  }
}

fn expect_unsaved(edit file: SaveFile, contents: [u8]) { expect file.write(contents) fails _ }

fn Mishap.befall(self, edit file: SaveFile, contents: [u8]) {
  match self {
    :nothing => {
      file.write(contents)
      expect io.read(place) == contents
    }
    :unplugged => {
      io.rename("drive", "away")
      expect_unsaved(edit file, contents)
      expect not io.exists("drive")
      io.rename("away", "drive")
    }
    :unmounted => {
      io.rename("drive", "away")
      file_details.make_folder("drive", 0o555)
      expect_unsaved(edit file, contents)
      io.remove("drive")
      io.rename("away", "drive")
    }
    :removed => io.remove(place)
    :replaced(intruder) => {
      if io.exists(place) { io.rename(place, stored) }
      intruder.arrive()
      before = io.stat_no_follow(place)
      expect_unsaved(edit file, contents)
      expect io.stat_no_follow(place) == before
      io.remove(place)
      if io.exists(stored) { io.rename(stored, place) }
    }
    :failing_syncs(is_first_good) => {
      Disk.syncs_before_failure = if is_first_good { 1 } else { 0 }
      expect_unsaved(edit file, contents)
      Disk.syncs_before_failure = none
    }
  }
}

fn play_through(mishaps: [Mishap]) {
  io.make_folders("drive")
  file_details.make_pipe("pipe", 0o600)
  file_details.make_symlink("drive", at: "link")
  io.save(place, App.new(1).to_save().encode())
  var (file, _) = open("link/save", "link", 1)
  for at, mishap in mishaps { mishap.befall(edit file, "park {at}") }
  Mishap.nothing.befall(edit file, "the last park")
}

test "a write fails during a mishap, harms nothing, and works afterward" (mishaps: List<Mishap>) {
  play_through(mishaps)
}

test "a write that failed after it took the file's place isn't forgotten while the file is away" {
  play_through([each(:nothing, :removed), :failing_syncs(true), :unmounted])
}

test "whatever takes the file's place is left alone, and the write fails" {
  play_through([:replaced(each(intruders))])
}

test "a park of 16,000,000 bytes is written, and a larger one leaves the last good save" {
  var (file, _) = open(place, "drive", 1)
  largest = List.filled(16_000_000, u8(1))
  file.write("small")
  expect_unsaved(edit file, largest + [1])
  expect io.read(place) == "small".bytes
  file.write(largest)
  expect io.stat(place)?.size == 16_000_000
  file.write("small")
}
