// The street plan: a bent grid with a river through it. Positions are in meters from the northwest.
import math
import random

pub const columns = 26
pub const rows = 20
pub const corner_count = columns * rows
pub const width = 5600.0
pub const height = 4200.0

// The river runs just east of this column, and only these rows have a bridge.
pub const west_bank = 15
const bridge_rows = [2, 7, 12, 17]

const block = 200.0
const margin = 190.0
const river_width = 220.0

pub type Corner = Int where 0 <= it < corner_count
pub data Point { x: F64, y: F64 }
pub type Kind = lane | avenue | bridge | park_path
pub data Street { from: Corner, to: Corner, kind: Kind }

// A park covers the two by two blocks to the southeast of a corner.
pub const parks: List<(Int, Int)> = [(3, 13), (11, 3), (21, 8)]

pub fn corner_at(column: Int, row: Int) -> Corner { row * columns + column }

pub fn Point.distance_to(self, other: Point) -> F64 { (@x - other.x).hypot(@y - other.y) }

pub fn Point.toward(self, other: Point, share: F64) -> Point {
  Point { x: @x + (other.x - @x) * share, y: @y + (other.y - @y) * share }
}

// Where a place on the grid lies, which may be between corners. Streets bend with the river, and
// the more so the nearer they are to it.
pub fn locate(column: F64, row: F64) -> Point {
  from_river = column - F64(west_bank) - 0.5
  bend = (row * 0.42 + 0.6).sin() * 250.0 * (-(from_river * from_river) / 70.0).exp()
  crossing = (from_river + 0.5).clamp(0.0, 1.0) * river_width
  sway = (column * 0.3 + row * 0.11).sin() * 85.0 * (row / F64(rows - 1) * math.pi).sin()
  Point {
    x: margin + column * block + crossing + bend + (row * 0.5 + column * 0.9).sin() * 16.0,
    y: margin + row * block + sway + (row * 1.3).sin() * 22.0,
  }
}

pub fn position(corner: Corner) -> Point { locate(F64(corner % columns), F64(corner / columns)) }

pub fn all() -> List<Street> {
  // The seed is fixed, so it's the same city on every visit.
  var rng = random.new(11), found = List<Street>()
  for row in 0..rows {
    for column in 0..columns {
      from = corner_at(column, row)

      // Some lanes are missing, but only in one direction on each bank, so no corner is cut off.
      has_gap = rng.chance(0.24)
      is_west = column <= west_bank
      if eastward(column, row) is some(kind) and not (kind == :lane and has_gap and is_west) {
        found.push(Street { from, to: from + 1, kind })
      }

      if southward(column, row) is some(kind) and not (kind == :lane and has_gap and not is_west) {
        found.push(Street { from, to: from + columns, kind })
      }
    }
  }

  found
}

fn eastward(column: Int, row: Int) -> Kind? {
  if column == columns - 1 { return none }
  if column == west_bank {
    return if bridge_rows.has(row) { :bridge } else { none }
  }

  if parks.any(((left, top)) => row == top + 1 and left <= column < left + 2) { return none }
  if bridge_rows.has(row) { :avenue } else { :lane }
}

fn southward(column: Int, row: Int) -> Kind? {
  if row == rows - 1 { return none }

  // Every corner stays in reach, so a path crosses each park from north to south.
  if parks.any(((left, top)) => column == left + 1 and top <= row < top + 2) { return :park_path }
  if column is 2 | 8 | 15 | 16 | 20 | 24 { :avenue } else { :lane }
}
