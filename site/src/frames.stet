// The loop that moves the world and draws it.
import browser
import graphics
import shading { vec2 }
import worker
import ./draw/painter { Painter }
import ./handling
import ./stage
import ./viewpoint

var is_cut = false

// Call this when the scene has been replaced, so that the next frame doesn't follow on from the
// last.
pub fn cut() { @is_cut = true }

pub fn play(canvas: HTMLCanvasElement) {
  var painter = Painter()
  var last_frame = await Window.next_frame()

  // This takes a few seconds, so it's only done on the page's own thread if no worker will load.
  if not stage.has_begun {
    night = await worker.run(() => stage.opening_scene()) else stage.opening_scene()
    stage.begin(night)
  }

  loop {
    now = await Window.next_frame()
    graphics.resize_to_display(canvas)
    viewpoint.resize(vec2(F32(max(canvas.client_width, 1)), F32(max(canvas.client_height, 1))))

    // A hidden tab gets no frames, so the gap is limited.
    advance(F32(min(now - last_frame, 100) / 1000))
    last_frame = now
    if replace(edit @is_cut, false) { painter.forget_tracks() }
    drawn = painter.draw(canvas, stage.plains.shown, viewpoint.camera.view(), viewpoint.followed)
    stage.keep_figures(drawn)
  }
}

fn advance(seconds: F32) {
  stage.fit(viewpoint.camera.whole_size())
  handling.act(seconds)
  stage.pass_time(seconds)
  viewpoint.glide(seconds)
}
