// A grid with a cell for each radius and pool time, and the choice of what its cells are compared
// with.
import ../dispatch/policy { Settings, radii, windows }
import ../report/baseline { Baseline }
import ../state/experiment
import ./words

pub view BaselineChoice(edit baseline: Baseline) {
  <div class="baseline">
    "Compare with"
    <div class="segmented" role="group" aria-label="Compare with">
      for choice in Baseline.all {
        <button aria-pressed={choice == @baseline} on.click={@baseline = choice}>
          {choice.label}
        </button>
      }
    </div>
  </div>
}

pub view SettingsGrid(cell: view(Settings), ...div) {
  <div class="cells" role="group" ...>
    <span class="axis">"Radius"</span>
    for window in windows { <span class="axis">{words.window(window)}</span> }
    for radius in radii {
      <span class="axis">{words.radius(radius)}</span>
      for window in windows { cell(Settings { radius, window }) }
    }
  </div>
}

// `gain` colors the cell, and goes from -1 for much worse than the baseline to 1 for much better.
pub view GridCell(settings: Settings, gain: F64, children: view(), ...button) {
  <button
    class="plain cell"
    aria-pressed={settings == experiment.settings}
    on.click={experiment.tune(settings)}
    ...
  >
    <span class="tint" class.worse={gain < 0.0} style.opacity={min(gain.abs(), 1.0) * 0.6}></span>
    children()
  </button>
}

pub view PendingCell() { <span class="pending"></span> }
