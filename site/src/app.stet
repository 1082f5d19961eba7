// The page: a canvas that fills the window, with words and buttons in its corners.
import browser
import ./closeup { Closeup }
import ./colony { Colony }
import ./commands { Help }
import ./compass { Compass }
import ./controls { Controls }
import ./device
import ./frames
import ./handling
import ./mouse
import ./stage
import ./tally { Tally }
import ./viewpoint

// No handler can give a beetle a new memory except by stepping the colony.
claim never uses Compass.take_bearing except [Colony.step]

// Neither plain ever digs in by itself.
claim never uses Colony.dig_in except [stage.dig_in]

var screen: HTMLCanvasElement? = none

task play {
  run while device.graphics == :present and @screen is some(canvas)

  await frames.play(canvas)
}

view Page() {
  <main class="dark" class.zoomed={viewpoint.can_zoom_out} on.keydown={commands.press(event)}>
    <canvas
      class="tool-{handling.tool.name}"
      role="img"
      aria-label="Dung beetles rolling their balls across a round plain, with the night sky all around it."
      on.mount={@screen = element}
      on.pointerdown={mouse.press(event)}
      on.pointermove={mouse.move(event)}
      on.pointerup={mouse.lift(event)}
      on.pointercancel={mouse.cancel(event)}
      on.wheel.prevent={mouse.turn_wheel(event)}
    ></canvas>
    <header class="title">
      <h1>"Rolling by the Stars"</h1>
      <p><span class="star_follower">"Blue beetles"</span>" steer by the stars."</p>
      <p><span class="moon_follower">"Gold beetles"</span>" steer by the moon."</p>
    </header>
    if device.graphics == :lacking {
      <div class="notices" role="alert"><p>"This page needs a browser with WebGPU."</p></div>
    } else {
      <div class="notices" role="status">
        if not stage.has_begun { <p>"Night is falling…"</p> }
        if device.graphics == :away { <p>"Waiting for the graphics to come back…"</p> }
      </div>
      <Tally/>
      <Controls/>
      <Help/>
      if viewpoint.portrait is some(portrait) {
        <Closeup portrait={portrait} on.close={viewpoint.show_all()}/>
      }
    }
  </main>
}
