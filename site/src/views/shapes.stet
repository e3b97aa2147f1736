// SVG paths for the maps. Each kind of mark is one path, so a frame changes only a few elements.
import ../report/scene { Moving }
import ../world/streets { Point }

fn pair(point: Point) -> Text {
  "{point.x.to_int_clamped(-9999, 9999)} {point.y.to_int_clamped(-9999, 9999)}"
}

pub fn line(points: [Point]) -> Text {
  if points.is_empty() { "" } else { "M" + points.map(pair).join("L") }
}

// A stroke with round ends draws each of these as a dot.
pub fn dots(points: [Point]) -> Text { points.map(point => "M{pair(point)}h0").join("") }

pub fn cross(at: Point) -> Text { "M{pair(at)}m-34-34l68 68m0-68l-68 68" }

pub fn arrowheads(riders: [Moving]) -> Text { riders.map(arrowhead).join("") }

fn arrowhead(rider: Moving) -> Text {
  angle = (rider.next.y - rider.at.y).atan2(rider.next.x - rider.at.x)
  corners = [(0.0, 62.0), (2.45, 56.0), (3.14, 18.0), (-2.45, 56.0)].map(((turn, reach)) => Point {
    x: rider.at.x + (angle + turn).cos() * reach,
    y: rider.at.y + (angle + turn).sin() * reach,
  })

  line(corners) + "z"
}

// A straight line from each rider to the passenger they're fetching.
pub fn tethers(riders: [Moving]) -> Text {
  riders.filter_map(rider => line([rider.at, try rider.passenger])).join("")
}

expect line([Point { x: 1.0, y: 2.0 }, Point { x: 30.0, y: 4.0 }]) == "M1 2L30 4"

expect arrowhead(Moving {
  request: 0,
  at: Point { x: 100.0, y: 0.0 },
  next: Point { x: 200.0, y: 0.0 },
}).starts_with("M162 0L")

test "a tether joins a rider to their passenger, and there's none once they've canceled" {
  (at, next) = (Point { x: 1.0, y: 2.0 }, Point { x: 3.0, y: 4.0 })
  riders = [
    Moving { request: 0, at, next },
    Moving { request: 1, at, next, passenger: Point { x: 50.0, y: 60.0 } },
  ]
  expect tethers(riders) == "M1 2L50 60"
}
