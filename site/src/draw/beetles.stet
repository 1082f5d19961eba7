// How a beetle stands for each thing that it does, and what it looks like.
import math { tau }
import shading { Quad, Rgb, Rgba, Vec2, abs, direction, exp, rgb, sign, sin, smoothstep, vec2 }
import ../beetle { Beetle }
import ../compass { Kind }
import ../plain
import ./light { Light }
import ./shapes { ellipse, limb }

// `stride` is an angle that swings the legs, or the wings of a beetle that `flies`.
pub data Pose {
  at: Vec2,
  heading: Vec2,
  size: F32,
  color: Rgb,
  stride: F32,
  height: F32 = 0.2,
  flies: Bool = false,
}

pub table color_of(kind: Kind) -> Rgb {
  :moon_follower => rgb(1, 0.54, 0.06)
  :star_follower => rgb(0.13, 0.62, 1)
}

// A beetle that's underground has no pose. One with a ball is drawn beside it, or on top.
pub fn pose_of(beetle: Beetle, ball_radius: F32) -> Pose? {
  if beetle.sunk > 0.9 { return none }
  ahead = direction(beetle.facing)
  walking = Pose {
    at: beetle.at,
    heading: ahead,
    size: beetle.size * (1 - beetle.sunk),
    color: color_of(beetle.compass.kind),
    stride: beetle.elapsed * 13,
  }

  // Dung beetles roll backward, with their heads down and their hind legs on the ball.
  behind = beetle.at - ahead * (ball_radius + beetle.size * 0.42)
  pushing = Pose { ..walking, at: behind, heading: -ahead }
  match beetle.activity {
    :resting => walking
    :seeking(_) => Pose { ..walking, stride: beetle.traveled * 3, height: 2, flies: true }
    :shaping | :rolling => pushing
    :dancing => dancing(pushing, beetle)
    :attacking(_) => wrestling(Pose { ..walking, heading: -ahead }, ball_radius, beetle)
    :defending => wrestling(walking, ball_radius, beetle)
    :tumbling => Pose {
      ..walking,
      heading: ahead.rotate(direction((1 - beetle.progress()).powi(4) * 9)),
      color: walking.color * 0.3,
      stride: beetle.elapsed * 30,
    }
    :burying => Pose { ..pushing, at: behind.mix(beetle.at, smoothstep(0.4, 1, beetle.progress())) }
  }
}

// It climbs onto the ball, turns a full circle, and climbs down.
fn dancing(pushing: Pose, beetle: Beetle) -> Pose {
  climbed = smoothstep(0.5, 0.32, abs(beetle.progress() - 0.5))
  Pose {
    ..pushing,
    at: pushing.at.mix(beetle.at, climbed),
    heading: pushing.heading.rotate(direction(smoothstep(0.12, 0.88, beetle.progress()) * tau)),
    height: 0.2 + climbed * beetle.size,
    color: pushing.color.mix(rgb(1.5, 1.5, 1.4), climbed * 0.45),
  }
}

// Two rivals face each other over the ball, and shove each other around it.
fn wrestling(walking: Pose, ball_radius: F32, beetle: Beetle) -> Pose {
  heading = walking.heading.rotate(direction(sin(beetle.elapsed * 4) * 0.7))
  reach = ball_radius * 0.5 + beetle.size * (0.5 + sin(beetle.elapsed * 15) * 0.1)
  Pose { ..walking, at: beetle.at - heading * reach, heading, stride: beetle.elapsed * 26 }
}

// On top of its own speed, a beetle can cover ten times its size in a second to get into place.
pub fn Pose.scramble_from(edit self, from: Vec2, beetle: Beetle, seconds: F32) {
  @at = from + plain.within(@at - from, (beetle.speed() + beetle.size * 10) * seconds)
}

pub fn Pose.quad(self) -> Quad { Quad.square(@at, @size * 1.4) }

// The beetle's own x runs toward its head. One side is described, and the other mirrors it.
fn Pose.own_place(self, at: Vec2) -> Vec2 {
  vec2((at - @at).dot(@heading), @heading.cross(at - @at)) / @size
}

// Whether its body is drawn there, which leaves out its legs and wings.
pub fn Pose.covers(self, at: Vec2) -> Bool {
  own = @own_place(at)
  body_outline(vec2(own.x, abs(own.y))) < 0
}

pub fn Pose.color_at(self, at: Vec2, light: Light) -> Rgba {
  own = @own_place(at)
  side = vec2(own.x, abs(own.y))
  body = light.coverage(body_outline(side) * @size)
  if @flies {
    wing = limb(side, vec2(0.1, 0.2), direction(1.9 + sin(@stride) * 0.35) * 0.95, 0.06, 0.19)
    return shapes.over(
      @shell(own, light),
      body,
      @color * 0.4 + 0.3,
      light.coverage(wing * @size) * 0.25,
    )
  }

  legs = light.coverage(legs_outline(side, sin(@stride) * sign(own.y) * 0.11) * @size)
  shapes.over(@shell(own, light), body, @color * 0.025, legs * 0.85)
}

fn body_outline(side: Vec2) -> F32 {
  wing_cases = ellipse(side - vec2(-0.15, 0), vec2(0.42, 0.34))
  thorax = ellipse(side - vec2(0.22, 0), vec2(0.22, 0.33))
  toothed_head = ellipse(side - vec2(0.47, 0), vec2(0.15 + sin(side.y * 70) * 0.015, 0.2))
  min(wing_cases, min(thorax, toothed_head))
}

// The middle leg swings against the other two, as an insect's does.
fn legs_outline(side: Vec2, swing: F32) -> F32 {
  front = leg(side, vec2(0.25, 0.2), vec2(0.44 + swing * 0.5, 0.48), vec2(0.76 + swing, 0.4))
  middle = leg(side, vec2(0, 0.2), vec2(-swing * 0.5, 0.54), vec2(-0.26 - swing, 0.7))
  hind = leg(side, vec2(-0.2, 0.2), vec2(-0.52 + swing * 0.5, 0.48), vec2(-0.95 + swing, 0.3))
  min(front, min(middle, hind))
}

fn leg(side: Vec2, hip: Vec2, knee: Vec2, foot: Vec2) -> F32 {
  min(limb(side, hip, knee, 0.05, 0.04), limb(side, knee, foot, 0.045, 0.015))
}

// The shell is a polished dome, with seams between its plates.
fn Pose.shell(self, own: Vec2, light: Light) -> Rgb {
  lean = (own * vec2(1.5, 2.7)).rotate(@heading)
  glint = exp(-(lean - light.toward_moon * 0.42).length_squared() * 13)
  seam = min(min(abs(own.x - 0.08), abs(own.x - 0.41)), abs(own.y) + max(own.x - 0.08, 0))
  ribs = if own.x < 0.08 { sin(own.y * 75) * 0.12 } else { 0 }
  detail = (ribs - smoothstep(0.03, 0.008, seam) * 0.85) * smoothstep(0.16, 0.06, light.pixel)
  dome = smoothstep(1.25, 0.1, (lean - light.toward_moon * 0.2).length())
  polished =
    @color * (0.03 + dome * dome * 0.7) + (@color + 0.6) * (glint * (0.25 + light.moonlight * 0.4))

  // A shell that's only a few pixels wide would flicker between its glint and its dark rim.
  (polished * (1 + detail)).mix(@color * 0.6 + 0.03, smoothstep(0.1, 0.5, light.pixel))
}
