// Saves the park in a task of its own, so that no key waits for the disk.
import cores
import tasks
import ./app { App }
import ./save_file { SaveFile }

// Saves begin at least this far apart, which spares the disk while a key is held down.
const spacing = 200ms

const park_offered = tasks.Notify.new()

// This is woken when saving starts or stops failing.
pub const health_changed = tasks.Notify.new()

// With --no-save nothing takes what's offered, so it's only ever replaced.
pub shared port Autosave = Inbox { offer, take_latest, set_failing, is_failing }
default Autosave = Inbox {}

pub type Inbox { latest: App? = none, failing: Bool = false }

// Asks for this park to be saved, in place of any that's still waiting.
pub fn Inbox.offer(edit self, take park: App) {
  @latest = park
  park_offered.wake_all()
}

pub fn Inbox.take_latest(edit self) -> App? { @latest.take() }

pub fn Inbox.set_failing(edit self, failing: Bool) {
  if failing != @failing { health_changed.wake_all() }
  @failing = failing
}

pub fn Inbox.is_failing(self) -> Bool { @failing }

// Saves what's offered, until it's canceled.
pub fn run(edit file: SaveFile) {
  while park_offered.wait_for_item(() => Autosave.take_latest()) is :ok(park) {
    next_at = Clock.monotonic() + spacing
    var has_failed = false
    save_now(edit file, park) catch _ { has_failed = true }
    Autosave.set_failing(has_failed)
    _ = tasks.sleep(max(next_at - Clock.monotonic(), 0s))
  }
}

// This runs to its end even in a canceled task, so that no write is left to race with the next. The
// write has a time limit of its own.
pub fn save_now(edit file: SaveFile, take park: App) {
  // Nothing can stop a turn once it has begun, and watching it may take more than a second.
  park.finish_motion()
  tasks.uncanceled(forever, () => {
    contents = cores.compute(() => park.to_save().encode()) else panic("nothing can cancel this")
    file.write(contents)
  })
}
