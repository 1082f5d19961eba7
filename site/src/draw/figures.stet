// Everything of the colony's that's above the ground in one frame.
import gpu { Buffer }
import graphics { RenderPass }
import ../beetle { Beetle }
import ../colony { Colony }
import ../dung { Ball }
import ./beetles { Pose }
import ./light { Light }
import ./lumps { Mound, Sphere }
import ./shadows { Shadow }

pub type Figures {
  shadows: List<Shadow> = [],
  mounds: List<Mound> = [],
  spheres: List<Sphere> = [],
  poses: List<Pose> = [],
}

pub fn Figures.new(colony: Colony, light: Light) -> Figures {
  var figures = Figures {}
  for heap in colony.heaps {
    mound = lumps.mound_of(heap, colony.ledger.in_heap(heap.id))
    bottom = mound.height * 12
    figures.shadows.push(Shadow(mound.at, mound.radius, bottom, bottom + mound.radius * 0.5, light))
    figures.mounds.push(mound)
  }

  for id, beetle in colony.beetles { figures.add_beetle(beetle, colony.ledger.held[id], light) }
  figures
}

// Balls are drawn from the ledger, so there's one in the picture for each that it knows of.
fn Figures.add_beetle(edit self, beetle: Beetle, held: Ball?, light: Light) {
  var ball_radius: F32 = 0
  if held is some(ball) {
    sphere = lumps.sphere_of(ball, beetle)
    ball_radius = sphere.radius
    @shadows.push(Shadow(sphere.at, ball_radius, 0, ball_radius * 1.2, light))
    @spheres.push(sphere)
  }

  pose = beetles.pose_of(beetle, ball_radius) else return
  @shadows.push(Shadow(pose.at, pose.size * 0.48, pose.height, pose.height, light))
  @poses.push(pose)
}

pub fn Figures.draw(self, edit pass: RenderPass, light: Light) {
  pass.draw_quads(
    Buffer.of(@shadows),
    :alpha,
    shadow => shadow.quad(),
    (pixel, shadow) => shadow.color_at(pixel.position_2d()),
  )
  pass.draw_quads(
    Buffer.of(@mounds),
    :alpha,
    mound => mound.quad(),
    (pixel, mound) => mound.color_at(pixel.position_2d(), light),
  )
  pass.draw_quads(
    Buffer.of(@spheres),
    :alpha,
    sphere => sphere.quad(light),
    (pixel, sphere) => sphere.color_at(pixel.position_2d(), light),
  )
  pass.draw_quads(
    Buffer.of(@poses),
    :alpha,
    pose => pose.quad(),
    (pixel, pose) => pose.color_at(pixel.position_2d(), light),
  )
}
