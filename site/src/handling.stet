// The tool that's chosen, and the one hand that holds it. The mouse, the fingers and the keyboard's
// pointer all work that hand, at pixels of the window.
import shading { Vec2 }
import ./hand { Hand, Tool }
import ./stage
import ./viewpoint

pub var tool = Tool.sky
var hand = Hand()

pub live is_holding = @hand.is_down()

pub fn choose(chosen: Tool) {
  @tool = chosen
  abandon()
}

pub fn press(at: Vec2) {
  @hand.press(stage.plains.shown.world, viewpoint.camera, @tool, at)
}

pub fn drag(to: Vec2, slide: Vec2) {
  @hand.at = to
  if @tool == :follow {
    viewpoint.stop_following()
    viewpoint.adjust(to, slide, 1)
  }
}

// Call this on each frame, with the time since the last.
pub fn act(seconds: F32) { stage.feel(edit @hand, viewpoint.camera, seconds) }

// ## The three ways for a press to end

// Dung falls, and stars that were flicked coast on.
pub fn let_go() {
  if stage.release(edit @hand, viewpoint.camera) is some(at) { stage.drop_at(at) }
}

pub fn finish_tap(at: Vec2) {
  let_go()
  if @tool == :follow { viewpoint.follow_at(at) }
}

// Nothing more comes of it.
pub fn abandon() { @hand = Hand() }
