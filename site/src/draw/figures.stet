// Everything of the colony's that's above the ground in one frame.
import gpu { Buffer }
import graphics { RenderPass }
import ../beetle { Beetle }
import ../dung { Ball, BeetleId }
import ../heaps { Heap, fall_time }
import ../world { World }
import ./beetles { Pose }
import ./light { Light }
import ./lumps { Mound, Sphere }
import ./shadows { Shadow }
import ./signs { Sign }

pub data DrawnBall { owner: BeetleId, sphere: Sphere }

// What a beetle is doing changes in an instant, but the picture mustn't. So the next frame goes on
// from this one's `time`, `balls` and `poses`. A ball is kept under its own id, which stays the
// same when it's stolen.
pub type Figures {
  time: F64 = 0,
  shadows: List<Shadow> = [],
  signs: List<Sign> = [],
  mounds: List<Mound> = [],
  pub readonly balls: Map<Int, DrawnBall> = Map(),
  pub readonly poses: Map<BeetleId, Pose> = Map(),
}

pub fn Figures.new() -> Figures { Figures {} }

pub fn Figures.next(self, world: World, followed: BeetleId?, light: Light) -> Figures {
  colony = world.colony
  var figures = Figures { time: world.time }
  for heap in colony.heaps {
    figures.add_heap(heap, colony.ledger.in_heap(heap.id), light)
  }

  for id, beetle in colony.beetles {
    figures.add_beetle(id, beetle, colony.ledger.held[id], self, light)
  }

  if followed is some(id) {
    figures.signs.push(Sign { event: :followed, at: colony.beetles[id].at, radius: 3, progress: 0 })
  }

  figures
}

fn Figures.add_heap(edit self, heap: Heap, grams: Int, light: Light) {
  mound = lumps.mound_of(heap, grams)
  bottom = mound.height * 12
  @shadows.push(Shadow(mound.at, mound.radius, bottom, bottom + mound.radius * 0.5, light))
  @mounds.push(mound)
  settled = (heap.age - fall_time) / 1.8
  if 0 < settled < 1 {
    @signs.push(Sign { event: :thud, at: heap.at, radius: 24, progress: settled })
  }
}

// Balls are drawn from the ledger, so there's one in the picture for each that it knows of.
fn Figures.add_beetle(
  edit self,
  id: BeetleId,
  beetle: Beetle,
  held: Ball?,
  before: Figures,
  light: Light,
) {
  seconds = F32(@time - before.time)
  var ball_radius: F32 = 0
  if held is some(ball) {
    var sphere = lumps.sphere_of(ball, beetle)
    if before.balls.get(ball.id) is some(was) { sphere.grow_from(was.sphere.radius, seconds) }
    ball_radius = sphere.radius
    @shadows.push(Shadow(sphere.at, ball_radius, 0, ball_radius * 1.2, light))
    @balls[ball.id] = DrawnBall { owner: id, sphere }
  }

  var pose = beetles.pose_of(beetle, ball_radius) else return
  if before.poses.get(id) is some(was) { pose.scramble_from(was.at, beetle, seconds) }
  @shadows.push(Shadow(pose.at, pose.size * 0.48, pose.height, pose.height, light))
  @poses[id] = pose
  (at, progress, facing) = (beetle.at, beetle.progress(), beetle.facing)
  if beetle.activity == :dancing {
    @signs.push(Sign { event: :dance, at, radius: ball_radius + 1, progress, facing })
  } else if beetle.activity == :defending {
    @signs.push(Sign { event: :fight, at, radius: ball_radius + 2.4, progress })
  }
}

fn Figures.spheres(self) -> List<Sphere> { @balls.map((_, ball) => ball.sphere) }

pub fn Figures.draw(self, edit pass: RenderPass, light: Light) {
  pass.draw_quads(
    Buffer.of(@shadows),
    :alpha,
    shadow => shadow.quad(),
    (pixel, shadow) => shadow.color_at(pixel.position_2d()),
  )
  pass.draw_quads(
    Buffer.of(@mounds),
    :alpha,
    mound => mound.quad(),
    (pixel, mound) => mound.color_at(pixel.position_2d(), light),
  )
  pass.draw_quads(
    Buffer.of(@signs),
    :add,
    sign => sign.quad(light),
    (pixel, sign) => sign.color_at(pixel.position_2d(), light),
  )
  pass.draw_quads(
    Buffer.of(@spheres()),
    :alpha,
    sphere => sphere.quad(light),
    (pixel, sphere) => sphere.color_at(pixel.position_2d(), light),
  )
  pass.draw_quads(
    Buffer.of(@poses.values()),
    :alpha,
    pose => pose.quad(),
    (pixel, pose) => pose.color_at(pixel.position_2d(), light),
  )
}
