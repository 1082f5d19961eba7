// Draws the world, from the far sky to the nearest cloud.
import browser
import gpu { Buffer }
import graphics { Frame, RenderPass, Texture }
import shading { Camera2d, black, direction, transparent }
import ../dung { BeetleId }
import ../plain
import ../plains { Scene }
import ../seedlings { Seedling }
import ../sky { Sky }
import ./figures { Figures }
import ./grooves { Grooves }
import ./heavens
import ./horizon { Silhouette, all_silhouettes }
import ./light { Light }
import ./plants
import ./sand
import ./stars { Line, Star, all_lines, all_stars }
import ./vapor

// This has all that's kept on the GPU, and it can be made again if that's lost.
pub type Painter {
  stars: Buffer<Star>,
  lines: Buffer<Line>,
  silhouettes: Buffer<Silhouette>,
  grooves: Grooves,
}

pub fn Painter.new() -> Painter {
  Painter {
    stars: Buffer.of(all_stars()),
    lines: Buffer.of(all_lines()),
    silhouettes: Buffer.of(all_silhouettes()),
    grooves: Grooves(),
  }
}

// Call this before drawing a scene that doesn't follow on from the last, whose sheets of tracks may
// have the same numbers.
pub fn Painter.forget_tracks(edit self) { @grooves = Grooves() }

// Returns the figures that it drew, for the next frame to go on from.
pub fn Painter.draw(
  edit self,
  canvas: HTMLCanvasElement,
  scene: Scene,
  camera: Camera2d,
  followed: BeetleId?,
) -> Figures {
  world = scene.world
  var frame = Frame.new(canvas)
  pixel = camera.size.y / F32(frame.height)
  light = Light(world.sky, F32(world.time), pixel, fades: not world.is_engraving)
  @grooves.update(world.tracks)
  figures = scene.figures.next(world, followed, light)
  relief = frame.render_to_texture(frame.width, frame.height, transparent, (edit pass) => {
    pass.camera = camera
    @grooves.draw(edit pass, world.tracks, light)
  })

  frame.render_to_screen(black, (edit pass) => {
    pass.camera = camera
    draw_backdrop(edit pass, world.sky, relief, light)
    @draw_stars(edit pass, world.sky, light)
    @draw_horizon(edit pass, light)
    draw_seedlings(edit pass, world.seedlings, light)
    figures.draw(edit pass, light)
    vapor.draw(edit pass, world.sky, light)
  })

  figures
}

fn draw_backdrop(edit pass: RenderPass, sky: Sky, relief: Texture, light: Light) {
  (turn, moon) = (direction(sky.angle), sky.moon)
  pass.fill(pixel => {
    at = pixel.position_2d()
    color = if at.length() < plain.radius {
      sand.color_at(at, relief.load(pixel.column(), pixel.row()), light)
    } else {
      heavens.moon_over(heavens.color_at(at, turn, light), at - moon, light)
    }

    horizon.grass_over(color, at, light)
  })
}

fn Painter.draw_stars(self, edit pass: RenderPass, sky: Sky, light: Light) {
  (turn, moon) = (direction(sky.angle), sky.moon)
  pass.draw_quads(
    @lines,
    :add,
    line => line.quad(turn, light),
    (pixel, line) => line.color_at(pixel.position_2d(), turn, moon, light),
  )
  pass.draw_quads(
    @stars,
    :add,
    star => star.quad(turn, light),
    (pixel, star) => star.color_at(pixel.position_2d(), turn, moon, light),
  )
}

fn Painter.draw_horizon(self, edit pass: RenderPass, light: Light) {
  pass.draw_quads(
    @silhouettes,
    :alpha,
    one => one.quad(light),
    (pixel, one) => one.color_at(pixel.uv, light),
  )
}

fn draw_seedlings(edit pass: RenderPass, seedlings: [Seedling], light: Light) {
  pass.draw_quads(
    Buffer.of(seedlings),
    :alpha,
    seedling => plants.quad(seedling, light),
    (pixel, seedling) => plants.color_at(seedling, pixel.position_2d(), light),
  )
}
