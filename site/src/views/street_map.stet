// The city with nobody on it. It's a picture of its own, so that it isn't painted again each frame.
import ../world/evening { Hub }
import ../world/streets { Kind, Point, height, locate, parks, rows, west_bank, width }
import ./shapes

fn streets_of(kind: Kind) -> Text {
  streets.all()
    .filter(street => street.kind == kind)
    .map(street => shapes.line([streets.position(street.from), streets.position(street.to)]))
    .join("")
}

fn river() -> Text {
  shapes.line(List.filled_by(2 * rows + 8, i => locate(F64(west_bank) + 0.5, F64(i) / 2.0 - 2.0)))
}

fn park(column: Int, row: Int) -> Text {
  outline = [(0, 0), (1, 0), (2, 0), (2, 1), (2, 2), (1, 2), (0, 2), (0, 1)]
  shapes.line(outline.map(((east, south)) => locate(F64(column + east), F64(row + south)))) + "z"
}

fn place(hub: Hub) -> Point { locate(F64(hub.column), F64(hub.row)) }

pub view StreetMap() {
  <svg class="streets" viewBox="0 0 {width} {height}" aria-hidden="true">
    <path class="river" d={river()}/>
    <path class="parks" d={parks.map(((column, row)) => park(column, row)).join("")}/>
    <path class="lanes" d={streets_of(:lane) + streets_of(:park_path)}/>
    <path class="avenues" d={streets_of(:avenue)}/>
    <path class="bridges" d={streets_of(:bridge)}/>
    for hub in Hub.all {
      <text x={place(hub).x} y={place(hub).y - 70.0}>{hub.label}</text>
    }
  </svg>
}
