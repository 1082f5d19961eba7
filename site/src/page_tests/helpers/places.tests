// Places in the world, and where they are in the window.
import math { tau }
import shading { Vec2, direction, vec2 }

pub const first_moon = vec2(-128, -38)

pub fn pixel_of(place: Vec2) -> (F64, F64) { (330 + F64(place.x) * 2, 236 + F64(place.y) * 2) }

// Places that are spread evenly over a disk.
pub fn scatter(count: Size, radius: F32) -> List<Vec2> {
  List.filled_by(
    count,
    k => direction(F32(k) * tau * 0.382) * (F32(k) / F32(count)).sqrt() * radius,
  )
}
