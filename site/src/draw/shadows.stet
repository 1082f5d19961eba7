// The soft shadows that things cast on the sand, away from the moon.
import shading { Quad, Rgba, Vec2, rgb, smoothstep }
import ./light { Light }
import ./shapes

pub data Shadow { from: Vec2, to: Vec2, radius: F32, darkness: F32 }

// The shadow of something round that reaches from one height to another.
pub fn Shadow.new(at: Vec2, radius: F32, bottom: F32, top: F32, light: Light) -> Shadow {
  reach = light.shadow * light.moonlight
  Shadow { from: at + reach * bottom, to: at + reach * top, radius, darkness: 0.8 / (1 + bottom) }
}

pub fn Shadow.quad(self) -> Quad {
  Quad.square(@from.mix(@to, 0.5), (@to - @from).length() / 2 + @radius * 1.3)
}

pub fn Shadow.color_at(self, at: Vec2) -> Rgba {
  distance = shapes.limb(at, @from, @to, 0, 0)
  rgb(0.004, 0.005, 0.02).with_alpha(smoothstep(@radius * 1.3, @radius * 0.7, distance) * @darkness)
}
