// The heat map of the present evening, worked out in the background a radius at a time.
import ../dispatch/policy { offered, radii }
import ../report/heat_map { Cell }
import ./background
import ./experiment

pub var cells: List<Cell> = []
pub live is_complete = @cells.size == offered.size

// The cell of the setting that's being watched always agrees with the figure over its map.
tested claim every cell in @cells {
  if cell.settings == experiment.settings {
    cell.completed == experiment.pooled_at_end.passengers.completed
  }
}

task fill {
  restart on experiment.scenario

  @cells = []

  // Someone who's dragging the fleet's slider will soon want another evening.
  await sleep(400ms)
  scenario = experiment.scenario
  for radius in radii {
    row = await background.heat_map_row(scenario, radius)
    @cells.append(row)
  }
}
