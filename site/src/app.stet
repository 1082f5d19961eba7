// The page: a canvas that fills the window, with words and buttons in its corners.
import browser
import gpu
import ./closeup { Closeup }
import ./colony { Colony }
import ./commands { Help }
import ./compass { Compass }
import ./controls { Controls }
import ./stage
import ./tally { Tally }

// No handler can give a beetle a new memory except by stepping the colony.
claim never uses Compass.take_bearing except [Colony.step]

// A GPU is `lacking` only in a browser that has never had one.
type Graphics = unknown | lacking | present | away

var screen: HTMLCanvasElement? = none
var graphics = Graphics.unknown

// A browser may take its GPU away, as after a long sleep, and then have none for a while.
task find_gpu {
  loop {
    if await gpu.start() {
      @graphics = :present
      await gpu.lost()
      @graphics = :away
    } else if @graphics == :unknown {
      @graphics = :lacking
    }

    await sleep(2s)
  }
}

task play {
  run while @graphics == :present and @screen is some(canvas)

  await stage.play(canvas)
}

view Page() {
  <main class="dark" class.zoomed={stage.can_zoom_out} on.keydown={commands.press(event)}>
    <canvas
      class="tool-{stage.tool.name}"
      role="img"
      aria-label="Dung beetles rolling their balls across a round plain, with the night sky all around it."
      on.mount={@screen = element}
      on.pointerdown={stage.press(event)}
      on.pointermove={stage.move(event)}
      on.pointerup={stage.lift(event)}
      on.pointercancel={stage.cancel(event)}
      on.wheel.prevent={stage.turn_wheel(event)}
    ></canvas>
    <header class="title">
      <h1>"Rolling by the Stars"</h1>
      <p><span class="star_follower">"Blue beetles"</span>" steer by the stars."</p>
      <p><span class="moon_follower">"Gold beetles"</span>" steer by the moon."</p>
    </header>
    if @graphics == :lacking {
      <div class="notices" role="alert"><p>"This page needs a browser with WebGPU."</p></div>
    } else {
      <div class="notices" role="status">
        if not stage.has_begun { <p>"Night is falling…"</p> }
        if @graphics == :away { <p>"Waiting for the graphics to come back…"</p> }
      </div>
      if stage.census is some(census) { <Tally census={census}/> }
      <Controls/>
      <Help/>
      if stage.portrait is some(portrait) {
        <Closeup portrait={portrait} on.close={stage.stop_following()}/>
      }
    }
  </main>
}
