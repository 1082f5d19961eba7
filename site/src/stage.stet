// The page's state: the two plains, and the camera and the hand that act on the one that's showing.
import browser
import graphics
import shading { Vec2, direction, vec2 }
import worker
import ./camera { Camera }
import ./compass { Kind }
import ./draw/painter { Painter }
import ./hand { Hand }
import ./handling
import ./mouse
import ./picture
import ./plains { Plains, heap_allowance }
import ./sky { moon_distance }
import ./tally
import ./viewpoint
import ./world { World, longest_step }

const beetle_count = 2400

pub table Pace | speed: F32 {
  paused       | 0
  normal       | 1
  fast         | 3
}

// Until the night has begun the plains are stand-ins, and the viewer can't touch them or the
// camera.
pub var has_begun = false
pub var plains = Plains(World(0, 1))

var is_cut = false  // Whether the scene has been replaced since it was last drawn.
pub var heap_kind = Kind.star_follower  // Whom the engraving's next heap suits.
pub var pace = Pace.normal

pub live is_engraving = @plains.is_engraving()
pub live heaps_left = @plains.heaps_left()
pub live can_undo = @plains.can_undo()

// The night is already under way when the viewer arrives.
pub fn opening_scene() -> World {
  var night = World(beetle_count, 1)
  night.run_for(40)
  night
}

// Moves the world and draws it, on every frame from now on.
pub fn play(canvas: HTMLCanvasElement) {
  var painter = Painter()
  var last_frame = await Window.next_frame()

  // This takes a few seconds, so it's only done on the page's own thread if no worker will load.
  if not @has_begun {
    night = await worker.run(() => opening_scene()) else opening_scene()
    (@plains, @has_begun) = (Plains(night), true)
  }

  loop {
    now = await Window.next_frame()
    graphics.resize_to_display(canvas)
    viewpoint.resize(vec2(F32(max(canvas.client_width, 1)), F32(max(canvas.client_height, 1))))

    // A hidden tab gets no frames, so the gap is limited.
    advance(F32(min(now - last_frame, 100) / 1000))
    last_frame = now
    if replace(edit @is_cut, false) { painter.forget_tracks() }
    @plains.keep_figures(
      painter.draw(canvas, @plains.shown, viewpoint.camera.view(), viewpoint.followed)
    )
  }
}

fn advance(seconds: F32) {
  @plains.fit(viewpoint.camera.whole_size())
  handling.act(seconds)
  passing = seconds * @pace.speed
  steps = (passing / longest_step).ceil().to_int() else panic("a frame's length is limited")
  for _ in 0..steps { @plains.step(passing / F32(steps)) }
  tally.hear(:frame)
  viewpoint.glide(seconds)
}

// ## Keys and buttons

pub fn toggle_pace(chosen: Pace) {
  @pace = if @pace == chosen { :normal } else { chosen }
  tally.hear(:change_of_pace)
}

pub fn switch_plains() {
  @plains.switch()
  viewpoint.cut_to_whole_plain()
  if @is_engraving and @heaps_left == heap_allowance { handling.choose(:dung) }
  cut()
}

pub fn dig_in() {
  @plains.dig_in()
  tally.hear(:dig_in)
}

pub fn undo() {
  @plains.undo()
  cut()
}

// Lets nothing carry over from the scene that has just been replaced.
fn cut() {
  @is_cut = true
  viewpoint.stop_following()
  handling.abandon()
  mouse.ignore_presses_so_far()
  tally.hear(:cut)
}

pub fn save_picture() { picture.save(@plains.shown) }

pub fn spin_stars(change: F32) {
  @plains.touch_sky((edit sky) => sky.coast(sky.spin + change))
}

pub fn swing_moon(angle: F32) {
  @plains.touch_sky((edit sky) => {
    sky.move_moon(sky.moon.normalize_or_zero().rotate(direction(angle)) * moon_distance)
  })
}

pub fn cloud_over() {
  center = viewpoint.camera.center
  @plains.touch_sky((edit sky) => sky.clouds.puff(center, 75, 1))
}

pub fn drop_heap() { drop_dung(viewpoint.camera.center) }

pub fn drop_dung(at: Vec2) {
  @plains.drop_dung(at, @heap_kind)
  tally.hear(:drop)
}

pub fn choose_heap_kind(chosen: Kind) { @heap_kind = chosen }

pub fn toggle_heap_kind() {
  @heap_kind = if @heap_kind == :star_follower { :moon_follower } else { :star_follower }
}

pub fn feel(edit hand: Hand, camera: Camera, seconds: F32) {
  @plains.feel(edit hand, camera, seconds)
}

pub fn release(edit hand: Hand, camera: Camera) -> Vec2? { @plains.release(edit hand, camera) }
