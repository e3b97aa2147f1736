// Each setting's mean over a study's evenings, and how it stands against a baseline.
import icons { Icon }
import ../dispatch/policy { Settings, offered }
import ../report/baseline { Baseline }
import ../report/measures { Measure }
import ../report/standing { Mark, Standing, total }
import ../report/study { Results }
import ./settings_grid { BaselineChoice, GridCell, SettingsGrid }
import ./words

pub view StudyGrid(evenings: List<Results>, edit measure: Measure, edit baseline: Baseline) {
  // The measures differ in scale, so a cell's color goes by the greatest difference in the grid.
  live greatest = offered.map(settings => difference(settings).abs()).max() else 0

  fn difference(settings: Settings) -> Int {
    total(evenings, :pooled(settings), @measure)
      - total(evenings, @baseline.policy_for(settings), @measure)
  }

  <div class="study-grid">
    <div class="segmented measures" role="group" aria-label="Measure">
      for choice in Measure.all {
        <button aria-pressed={choice == @measure} on.click={@measure = choice}>
          {choice.label}
        </button>
      }
    </div>
    <BaselineChoice baseline={edit @baseline}/>
    <SettingsGrid class="means" aria-label={@measure.label}>
      view cell(settings) {
        change = difference(settings)
        size = F64(change.abs()) / F64(max(@greatest, 1))
        mean = words.mean(total(evenings, :pooled(settings), @measure), evenings.size)
        mean_change = words.signed_mean(change, evenings.size)
        mark =
          Standing.of(evenings, :pooled(settings), @baseline.policy_for(settings), @measure).mark()
        verdict = mark.map(it => ", {it.label}") else ""

        <GridCell
          settings={settings}
          gain={if @measure.is_better(change, 0) { size } else { -size }}
          aria-label="{words.setting(settings)}: {mean}{@measure.unit}, {mean_change}{verdict}"
        >
          <b>{mean}</b>
          <small>
            {mean_change} if mark is some(shown) { <MarkIcon mark={shown}/> }
          </small>
        </GridCell>
      }
    </SettingsGrid>
    <p class="key">
      "Each cell has {meaning(@measure)}, as a mean over the evenings, and its difference from the"
      " baseline. Pick one to apply it."
    </p>
    <p class="key">
      for mark in Mark.all { <span><MarkIcon mark={mark}/>" is {mark.label}, "</span> }
      "which takes at least nine tenths of the evenings. A tie counts for neither."
    </p>
  </div>
}

table meaning(measure: Measure) -> Str {
  :trips         => "the trips completed by 18:00"
  :cancellations => "the cancellations by 18:00"
  :empty_km      => "the kilometers driven empty by 18:00"
  :wait          => "the seconds from asking to being picked up"
}

view MarkIcon(mark: Mark) {
  <span class="mark mark-{mark.name}">
    <Icon name={if mark == :better { icons.check } else { icons.x }}/>
  </span>
}
