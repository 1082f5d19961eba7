// Which beetle to follow, after a tap or when the viewer asks for any one.
import shading { Vec2 }
import ./colony { Colony }
import ./draw/figures { Figures }
import ./dung { BeetleId }
import ./plains { Scene }

// A tap is aimed at the picture. One that misses was likelier meant for a beetle with a ball than
// for one that's flying past.
pub fn tapped(scene: Scene, place: Vec2) -> BeetleId? {
  drawn_at(scene.figures, place) else nearest_owner(scene.world.colony, place)
}

// The beetle whose body is drawn at this place, or else the one whose ball is. Among several, it's
// the one whose middle is nearest.
fn drawn_at(drawn: Figures, place: Vec2) -> BeetleId? {
  spec is_on_body = any _, pose in drawn.poses { pose.covers(place) }
  spec is_on_ball = any _, ball in drawn.balls { ball.sphere.covers(place) }
  claim (result is none) == not (is_on_body or is_on_ball)
  claim if result is some(id) {
    if is_on_body {
      drawn.poses[id].covers(place)
    } else {
      any _, ball in drawn.balls { ball.owner == id and ball.sphere.covers(place) }
    }
  }

  bodies = drawn.poses.keys().filter(id => drawn.poses[id].covers(place))
  if not bodies.is_empty() {
    return bodies.min_by(id => (drawn.poses[id].at - place).length())
  }

  balls = drawn.balls.values().filter(ball => ball.sphere.covers(place))
  balls.min_by(ball => (ball.sphere.at - place).length())?.owner
}

// The beetle to show a viewer who's looking at this place, and asks for any one.
pub fn suggested(colony: Colony, place: Vec2) -> BeetleId? {
  // It isn't one that's about to go underground, so long as there's another.
  spec are_all_spent = every id in 0..colony.beetles.size { not has_far_to_roll(colony, id) }
  claim if are_all_spent {
    result == nearest_owner(colony, place)
  } else {
    result is some(id) and has_far_to_roll(colony, id)
  }

  fresh = List.filled_by(colony.beetles.size, id => id).filter(id => has_far_to_roll(colony, id))
  if fresh.is_empty() { return nearest_owner(colony, place) }
  fresh.min_by(id => (colony.beetles[id].at - place).length())
}

fn has_far_to_roll(colony: Colony, id: BeetleId) -> Bool {
  beetle = colony.beetles[id]
  colony.ledger.held[id] is not none and beetle.activity != :burying and beetle.stamina >= 10
}

// The nearest beetle that has a ball.
fn nearest_owner(colony: Colony, place: Vec2) -> BeetleId? {
  List
    .filled_by(colony.beetles.size, id => id)
    .filter(id => colony.ledger.held[id] is not none)
    .min_by(id => (colony.beetles[id].at - place).length())
}
