// Places in the world, and where they are in the window.
import math { tau }
import shading { Vec2, direction, vec2 }

// A window's size in pixels, and how many of the world's units each is while the whole plain shows.
pub data WindowSize { width: Int, height: Int, units_per_pixel: F64 }

pub const usual_window = WindowSize { width: 660, height: 472, units_per_pixel: 0.5 }
pub const large_window = WindowSize { width: 1280, height: 800, units_per_pixel: 0.295 }

pub fn pixel_of(place: Vec2, window: WindowSize = usual_window) -> (F64, F64) {
  (
    F64(window.width) / 2 + F64(place.x) / window.units_per_pixel,
    F64(window.height) / 2 + F64(place.y) / window.units_per_pixel,
  )
}

pub const first_moon = vec2(-128, -38)

// Places that are spread evenly over a disk.
pub fn scatter(count: Size, radius: F32) -> List<Vec2> {
  List.filled_by(
    count,
    k => direction(F32(k) * tau * 0.382) * (F32(k) / F32(count)).sqrt() * radius,
  )
}
