// What a viewer might do to a plain, for the tests that generate it.
import shading { vec2 }
import ./compass { Kind }
import ./sky { Sky }
import ./world { World }

// Only the engraving takes a drop's `kind`, and only a colony on its own takes its `weight`.
pub type Meddling =
  | wait
  | turn(i8)
  | spin(i8)
  | move_moon(i8, i8)
  | cloud(i8, i8)
  | drop(x: i8, y: i8, kind: Kind, weight: u8)
  | dig_in

// These take effect at once, and so suit a test that keeps its own time.
pub type Jolt = Meddling where it is not :wait | :spin(_)

// Here the stars turn only by spinning, as they do for the keys.
pub type Touch = Meddling where it is not :turn(_)

pub fn meddle_with_sky(edit sky: Sky, meddling: Meddling, cloud_radius: F32 = 75) {
  match meddling {
    :turn(angle) => sky.turn(F32(angle))
    :spin(rate) => sky.coast(F32(rate) / 100)
    :move_moon(x, y) => sky.move_moon(vec2(F32(x), F32(y)))
    :cloud(x, y) => sky.clouds.puff(vec2(F32(x), F32(y)), cloud_radius, 1)
    :wait | :drop(..) | :dig_in => panic("that isn't done to the sky")
  }
}

pub fn meddle(edit world: World, meddling: Meddling) {
  match meddling {
    :wait => world.run_for(3)
    :drop(x, y, kind, _) => {
      at = vec2(F32(x), F32(y))
      if world.is_engraving {
        world.drop_in_engraving(at, 8000, kind)
      } else {
        world.drop_in_night(at)
      }
    }
    :dig_in => world.dig_in()
    else => meddle_with_sky(edit world.sky, meddling)
  }
}
