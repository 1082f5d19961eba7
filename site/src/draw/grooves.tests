import shading { vec2 }
import ../compass { Kind }
import ../sky { Sky }

test "at any age and zoom, an engraved track looks as the night's does at ten seconds old" {
  (kind, pixel) = (each(Kind.all), each(F32(0.02), F32(0.5)))
  stroke = Stroke { from: vec2(0, 0), to: vec2(9, 2), began: 5, ended: 5, size: 1, kind }
  uv = vec2(0.3, 0.45)
  at_ten = relief(stroke, uv, Light(Sky(), 15, pixel))
  expect at_ten.b + at_ten.a > 0.1 and relief(stroke, uv, Light(Sky(), 75, pixel)) != at_ten
  for time in [5, 15, 75, 1_000_000] {
    expect relief(stroke, uv, Light(Sky(), F32(time), pixel, fades: false)) == at_ten
  }
}
