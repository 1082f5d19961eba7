// The page's state: the world, the camera that looks at it, and the hand that meddles with it.
import browser
import graphics
import shading { Vec2, vec2 }
import extra/gestures
import ./camera { Camera }
import ./draw/painter { Painter }
import ./hand { Hand, Tool }
import ./world { World }

const beetle_count = 2400

var world = opening_scene()
var camera = Camera(vec2(960, 600))
var hand = Hand()
var pointers = gestures.Pointers()
pub var tool = Tool.sky

// The night is already under way when the viewer arrives.
pub fn opening_scene() -> World {
  var night = World(beetle_count, 1)
  night.run_for(40)
  night
}

// Moves the world and draws it, on every frame from now on.
pub fn play(canvas: HTMLCanvasElement) {
  var painter = Painter()
  var last_frame = await Window.next_frame()
  loop {
    now = await Window.next_frame()
    graphics.resize_to_display(canvas)
    @camera.window = vec2(F32(max(canvas.client_width, 1)), F32(max(canvas.client_height, 1)))

    // A hidden tab gets no frames, so the gap is limited.
    advance(F32(min(now - last_frame, 100) / 1000))
    last_frame = now
    painter.draw(canvas, @world, @camera.view())
  }
}

fn advance(seconds: F32) {
  @world.sky.fit(@camera.whole_size())
  @hand.act(edit @world.sky, seconds)
  @world.step(seconds)
}

// ## The pointer

pub fn choose(chosen: Tool) { @tool = chosen }

fn place_of(event: PointerEvent) -> Vec2 { @camera.place_under(vec2(F32(event.x), F32(event.y))) }

pub fn press(event: PointerEvent) {
  if event.button != 0 { return }
  @pointers.press(event)
  if @pointers.count() == 1 {
    @hand.press(edit @world, @tool, place_of(event))
  } else {
    @hand.release(edit @world.sky)
  }
}

pub fn move(event: PointerEvent) {
  _ = @pointers.move(event) else return
  @hand.at = place_of(event)
}

pub fn lift(event: PointerEvent) {
  @hand.release(edit @world.sky)
  @pointers.lift(event)
}

pub fn cancel(event: PointerEvent) {
  @hand.release(edit @world.sky)
  @pointers.cancel(event)
}
