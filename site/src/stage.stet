// The page's two plains, and how fast time passes there. Every change to them goes through here.
import shading { Vec2 }
import ./camera { Camera }
import ./compass { Kind }
import ./draw/figures { Figures }
import ./hand { Hand }
import ./plains { Plains }
import ./sky { Sky }
import ./tally
import ./world { World, longest_step }

const beetle_count = 2400

pub table Pace | speed: F32 {
  paused       | 0
  normal       | 1
  fast         | 3
}

// Until the night has begun, the plains are stand-ins, and the viewer can't touch them or zoom.
pub var has_begun = false
pub var plains = Plains(World(0, 1))
pub var pace = Pace.normal
pub var heap_kind = Kind.star_follower  // Whom the engraving's next heap suits.

pub live is_engraving = @plains.is_engraving()
pub live heaps_left = @plains.heaps_left()
pub live can_undo = @plains.can_undo()

// The night is already under way when the viewer arrives.
pub fn opening_scene() -> World {
  var night = World(beetle_count, 1)
  night.run_for(40)
  night
}

pub fn begin(take night: World) { (@plains, @has_begun) = (Plains(night), true) }

// ## On each frame

pub fn fit(size: Vec2) { @plains.fit(size) }

pub fn feel(edit hand: Hand, camera: Camera, seconds: F32) {
  @plains.feel(edit hand, camera, seconds)
}

pub fn pass_time(seconds: F32) {
  passing = seconds * @pace.speed
  steps = (passing / longest_step).ceil().to_int() else panic("a frame's length is limited")
  for _ in 0..steps { @plains.step(passing / F32(steps)) }
  tally.hear(:frame)
}

pub fn keep_figures(take drawn: Figures) { @plains.keep_figures(drawn) }

// ## What the viewer does

pub fn toggle_pace(chosen: Pace) {
  @pace = if @pace == chosen { :normal } else { chosen }
  tally.hear(:change_of_pace)
}

pub fn touch_sky(change: fn(edit Sky)) { @plains.touch_sky(change) }

pub fn release(edit hand: Hand, camera: Camera) -> Vec2? { @plains.release(edit hand, camera) }

pub fn choose_heap_kind(chosen: Kind) { @heap_kind = chosen }

pub fn toggle_heap_kind() {
  @heap_kind = if @heap_kind == :star_follower { :moon_follower } else { :star_follower }
}

pub fn drop_at(at: Vec2) {
  @plains.drop_dung(at, @heap_kind)
  tally.hear(:drop)
}

pub fn dig_in() {
  @plains.dig_in()
  tally.hear(:dig_in)
}

pub fn switch_plains() {
  @plains.switch()
  tally.hear(:cut)
}

pub fn undo() {
  @plains.undo()
  tally.hear(:cut)
}
