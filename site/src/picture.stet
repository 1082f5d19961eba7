// A picture for the viewer to keep. It's drawn on a canvas of its own, so the window and the zoom
// make no difference to it.
import browser
import shading { vec2 }
import ./camera { Camera }
import ./draw/painter { Painter }
import ./plains { Scene }

const side = 1600  // In pixels.

pub fn save(scene: Scene) {
  canvas = document.create_element("canvas")
  canvas.width = side
  canvas.height = side
  var painter = Painter()
  _ = painter.draw(canvas, scene, Camera(vec2(side, side)).view(), none)
  download(canvas)
}

action download(canvas: HTMLCanvasElement) {
  overlap if running

  // The frame isn't sent to the GPU until this handler waits, and till then the canvas is black.
  await next_draw()
  png = await canvas.blob("image/png") else panic("the browser couldn't make the picture")
  Files.download(File([png], "rolling-by-the-stars.png", type: "image/png"))
}
