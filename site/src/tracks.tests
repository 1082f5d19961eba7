import shading { vec2 }
import ./compass { Compass }

fn roller(at: Vec2, facing: F32) -> Beetle {
  Beetle { at, facing, compass: Compass(:moon_follower), activity: :rolling }
}

test "a straight run is one stroke, and a flight leaves none" {
  var tracks = Tracks(2)
  for k in 0..=20 {
    walker = roller(vec2(F32(k), 5), 0)
    tracks.follow([walker, Beetle { ..walker, activity: :seeking(:heap(0)) }], F32(k))
  }

  expect tracks.newest().map(stroke => (stroke.from, stroke.to)) == [(vec2(0, 5), vec2(20, 5))]
}

test "a curve is an unbroken chain of strokes that keeps close to it" {
  var tracks = Tracks(1)
  for k in 0..300 {
    angle = F32(k) * 0.02
    tracks.follow([roller(direction(angle) * 10, angle + 1.5708)], angle)
  }

  strokes = tracks.newest()
  expect 20 < strokes.size < 60
  for k in 1..strokes.size { expect strokes[k].from == strokes[k - 1].to }
  expect strokes.all(stroke => stroke.from.mix(stroke.to, 0.5).length() > 9.95)
}

test "a full sheet is kept until its last stroke has faded" {
  var tracks = Tracks(3000)
  tracks.follow(List.filled(3000, roller(vec2(0, 0), 0)), 0)
  stopped = List.filled(3000, Beetle { ..roller(vec2(1, 0), 0), activity: :dancing })
  tracks.follow(stopped, 1)
  tracks.clear_faded(lifetime)
  expect tracks.newest().is_empty() and tracks.sheets.map(sheet => sheet.strokes.size) == [3000]
  tracks.clear_faded(lifetime + 1)
  expect tracks.sheets.is_empty()
}

test "a track has no gap where its beetle stopped to dance" {
  var tracks = Tracks(1)
  tracks.follow([roller(vec2(0, 0), 0)], 0)
  tracks.follow([Beetle { ..roller(vec2(4, 0), 0), activity: :dancing }], 2)
  tracks.follow([Beetle { ..roller(vec2(5, 0), 0), elapsed: 0.5 }], 4)
  expect tracks.newest().map(stroke => (stroke.from.x, stroke.to.x)) == [(0, 4), (4, 5)]
}
