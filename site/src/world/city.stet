// Shortest routes through the streets. Every distance is worked out once, up front.
import ./streets { Corner, Point, corner_count }

// This is longer than any route, and is what a corner that couldn't be reached would keep.
pub const farthest = 50_000

pub type Meters = Int where 0 <= it <= farthest

data Link { to: Corner, meters: Int }

pub type City { positions: List<Point>, links: List<List<Link>>, distances: List<Meters> }
  claim @distances.size == corner_count * corner_count

pub fn City.new() -> City {
  positions = List.filled_by(corner_count, corner => streets.position(corner))
  var links = List.filled(corner_count, List<Link>())
  for street in streets.all() {
    meters = positions[street.from].distance_to(positions[street.to]).to_int_clamped(1, farthest)
    links[street.from].push(Link { to: street.to, meters })
    links[street.to].push(Link { to: street.from, meters })
  }

  var distances = List<Meters>()
  for start in 0..corner_count { distances.extend(distances_from(links, start)) }

  City { positions, links, distances }
}

// A corner is visited again whenever a shorter way to it turns up, which is seldom on a grid.
fn distances_from(links: [List<Link>], start: Corner) -> List<Meters> {
  claim result.size == corner_count

  var best = List<Meters>.filled(corner_count, farthest), pending = Deque<Corner>()
  best[start] = 0
  pending.push_back(start)
  while pending.pop_front() is some(corner) {
    for link in links[corner] {
      if best[corner] + link.meters >= best[link.to] { continue }
      best[link.to] = best[corner] + link.meters
      pending.push_back(link.to)
    }
  }

  best
}

pub fn City.position(self, corner: Corner) -> Point { @positions[corner] }

pub fn City.meters(self, from: Corner, to: Corner) -> Meters {
  @distances[from * corner_count + to]
}

// The corners along a shortest route, including both ends.
pub fn City.route(self, from: Corner, to: Corner) -> List<Corner> {
  var route: List<Corner> = [from], here = from
  while here != to {
    left = @meters(to, here)
    next = @links[here].first_where(link => link.meters + @meters(to, link.to) == left)
      else panic("no street leads toward the destination")
    here = next.to
    route.push(here)
  }

  route
}

// The first corner that a rider comes to, once they've covered `meters` of their route.
pub fn City.corner_after(self, from: Corner, to: Corner, meters: Int) -> Corner {
  @route(from, to).first_where(corner => @meters(from, corner) >= meters) else to
}

// What's left of a route after `covered` meters. The first point is where the rider is.
pub fn City.path_ahead(self, from: Corner, to: Corner, covered: F64) -> List<Point> {
  route = @route(from, to)
  next =
    route.find_where(corner => F64(@meters(from, corner)) > covered) else return [@position(to)]
  (behind, ahead) = (route[next - 1], route[next])
  share = (covered - F64(@meters(from, behind))) / F64(@meters(behind, ahead))
  var path: List<Point> = [@position(behind).toward(@position(ahead), share)]
  for corner in route[next..] { path.push(@position(corner)) }

  path
}
