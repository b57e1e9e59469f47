// A turn as the player watches it: the tank swings around, and then the lemonade runs until it's
// still. It's the same simulation that decides the game, taken a tick at a time.
import ./grid { Turn }
import ./tank { Tank }

pub const frame_time = 30ms

const swing_frames = 10
const frames_per_tick = 3

pub type Motion { pub readonly tank: Tank, turn: Turn, frames_shown: Int = 0 }

pub fn Motion.new(take before: Tank, turn: Turn) -> Motion { Motion { tank: before, turn } }

pub fn Motion.next_frame(edit self) {
  @frames_shown += 1
  since_swing = @frames_shown - swing_frames
  if since_swing == 0 { @tank.turn(@turn) }
  if since_swing > 0 and since_swing % frames_per_tick == 0 { @tank.tick() }
}

pub fn Motion.is_over(self) -> Bool { @frames_shown >= swing_frames and @tank.is_settled() }

// Returns how many degrees clockwise of its tilt the tank should be drawn.
pub fn Motion.swing(self) -> Int {
  if @frames_shown >= swing_frames { return 0 }
  (if @turn is :clockwise { 90 } else { -90 }) * @frames_shown / swing_frames
}
