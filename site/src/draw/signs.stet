// Faint signs that let the viewer spot small events from far away.
import math { tau }
import shading { Quad, Rgba, Vec2, abs, direction, noise, rgb, saturate, smoothstep }
import ./light { Light }

pub type Event = dance | fight | thud | followed

// `progress` runs from 0 to 1 as the event plays out.
pub data Sign { event: Event, at: Vec2, radius: F32, progress: F32, facing: F32 = 0 }

pub fn Sign.quad(self, light: Light) -> Quad { Quad.square(@at, @radius + light.pixel * 2) }

pub fn Sign.color_at(self, at: Vec2, light: Light) -> Rgba {
  outward = (at - @at) / @radius
  (reach, way) = (outward.length(), outward.normalize_or_zero())
  presence = smoothstep(0.5, 0.35, abs(@progress - 0.5))
  match @event {
    // A ring, around which a gleam follows the dancer's gaze.
    :dance => {
      ring = light.coverage(abs(reach - 0.95) * @radius - 0.03)
      gaze = saturate(-way.dot(direction(@facing + smoothstep(0.12, 0.88, @progress) * tau)))
      rgb(0.6, 0.65, 0.8).with_alpha(ring * (0.1 + gaze.powi(3) * 0.6) * presence)
    }
    // A ring of four arcs.
    :followed => {
      ring = light.coverage(abs(reach - 0.95) * @radius - 0.04)
      rgb(1, 0.9, 0.7).with_alpha(ring * smoothstep(0.25, 0.3, abs(way.x * way.y)))
    }
    // A spray of red dust.
    :fight => {
      spray = 0.5 + noise(way * 3.5 + @at + @progress * 14) * 0.5
      rgb(0.9, 0.09, 0.07).with_alpha(smoothstep(spray, spray * 0.3, reach) * presence)
    }
    // A wave of dust that spreads from a fallen heap.
    :thud => {
      wave = smoothstep(0.2, 0, abs(reach - 0.8 * (1 - (1 - @progress).powi(3))))
      rgb(0.4, 0.32, 0.3).with_alpha(wave * (1 - @progress).powi(2) * (0.3 + noise(at * 0.8) * 0.7))
    }
  }
}
