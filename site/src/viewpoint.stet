// What the viewer is looking at: the camera, and the beetle that it follows.
import shading { Vec2, vec2 }
import ./camera { Camera }
import ./dung { BeetleId }
import ./following
import ./stage

pub var camera = Camera(vec2(960, 600))
pub var followed: BeetleId? = none

pub live portrait = @followed.map(id => stage.plains.shown.world.portrait(id))
pub live can_zoom_in = stage.has_begun and @camera.can_zoom_in()
pub live can_zoom_out = @camera.wanted_zoom > 1

pub fn resize(window: Vec2) { @camera.window = window }

// ## Zooming

// Slides the picture by some pixels, and then magnifies it about the pixel `at`.
pub fn adjust(at: Vec2, slide: Vec2, scale: F32) { @camera.adjust(at, slide, scale) }

// A scale of 0 goes all the way out.
pub fn zoom_by(scale: F64) { @camera.glide_to_zoom(@camera.wanted_zoom * F32(scale)) }

// Glides out to the whole plain, and so ends any following.
pub fn show_all() { zoom_by(0) }

pub fn cut_to_whole_plain() { @camera = Camera(@camera.window) }

// ## Following the beetle that following.stet picks

pub fn follow_at(pixel: Vec2) {
  follow(following.tapped(stage.plains.shown, @camera.place_under(pixel)))
}

pub fn follow_any() {
  follow(following.suggested(stage.plains.shown.world.colony, @camera.center))
}

fn follow(beetle: BeetleId?) {
  @followed = beetle
  if @followed is not none { @camera.glide_to_zoom(max(@camera.wanted_zoom, 8)) }
}

// This leaves the zoom as it is.
pub fn stop_following() { @followed = none }

// Call this on each frame. A camera that's going all the way out follows no beetle, whether a key,
// a button, the wheel or a pinch sent it there.
pub fn glide(seconds: F32) {
  if not @can_zoom_out { stop_following() }
  @camera.step(@portrait?.beetle.at, seconds)
}
