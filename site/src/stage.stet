// The page's state: the world, and the camera that looks at it.
import browser
import graphics
import shading { vec2 }
import ./camera { Camera }
import ./draw/painter { Painter }
import ./world { World }

const beetle_count = 2400

var world = opening_scene()
var camera = Camera(vec2(960, 600))

// The night is already under way when the viewer arrives.
pub fn opening_scene() -> World {
  var night = World(beetle_count, 1)
  night.run_for(40)
  night
}

// Moves the world and draws it, on every frame from now on.
pub fn play(canvas: HTMLCanvasElement) {
  var painter = Painter()
  var last_frame = await Window.next_frame()
  loop {
    now = await Window.next_frame()
    graphics.resize_to_display(canvas)
    @camera.window = vec2(F32(max(canvas.client_width, 1)), F32(max(canvas.client_height, 1)))

    // A hidden tab gets no frames, so the gap is limited.
    @world.step(F32(min(now - last_frame, 100) / 1000))
    last_frame = now
    painter.draw(canvas, @world, @camera.view())
  }
}
