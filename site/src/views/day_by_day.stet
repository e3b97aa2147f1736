// Each of a study's evenings under the console's setting, beside nearest rider.
import fields
import extra/data_table { Query, actions_column, column }
import ../report/baseline { Baseline }
import ../report/measures { Figures, Measure }
import ../report/standing { Standing }
import ../report/study { Results }
import ../state/experiment
import ../world/evening { Day, Scenario }
import ./landmarks { go_to_maps }
import ./words

data Row { day: Day, pooled: Figures, nearest: Figures }
Row is fields.Fields

fn watch(day: Day) {
  experiment.set_scenario(Scenario { ..experiment.scenario, day })
  go_to_maps()
}

fn field_of(measure: Measure) -> Text { "pooled.{measure.name}" }

table phrase(baseline: Baseline) -> Str {
  :no_wait       => "the same radius with no wait"
  :nearest_rider => "nearest rider"
}

pub view DayByDay(evenings: List<Results>, measure: Measure, baseline: Baseline) {
  var query = Query {}

  live settings = experiment.settings
  live standing = Standing.of(evenings, :pooled(@settings), baseline.policy_for(@settings), measure)
  live rows = evenings.map(results => Row {
    day: results.scenario.day,
    pooled: results.under(:pooled(@settings)),
    nearest: results.under(:nearest_rider),
  })

  live columns = [column("day", "Evening")]
    + Measure.all.map(shown => column(field_of(shown), shown.label))
    + [actions_column("Watch", width: 96)]

  // One page has every evening.
  live whole = @query.with_page_size(evenings.size)
  live table =
    data_table.table(@rows, row => "{row.day}", @columns, @whole, on.query: @query = value)

  <section class="day-by-day" aria-label="Day by day">
    <h3>"Day by day: "<span class="pooled">{words.setting(@settings)}</span></h3>
    <p class="standing">
      "On {measure.label.lower_ascii()}, against {phrase(baseline)}, it was "
      <b>"better on {@standing.better.with_noun("evening", "evenings")}"</b>
      ", "
      <b>"worse on {@standing.worse}"</b>
      " and tied on {@standing.evenings - @standing.better - @standing.worse}."
    </p>
    <p>"Each figure is followed by nearest rider's."</p>
    <data_table.Table table={@table} label="Evenings">
      view cell(row, field) {
        if Measure.all.first_where(it => field_of(it) == field) is some(shown) {
          <span>
            <b class="pooled">"{row.pooled.get(shown).with_commas()}{shown.unit}"</b>
            " vs {row.nearest.get(shown).with_commas()}{shown.unit}"
          </span>
        } else if field == "day" {
          "Day {row.day}"
        } else {
          <button class="small" aria-label="Watch day {row.day}" on.click={watch(row.day)}>
            "Watch"
          </button>
        }
      }
    </data_table.Table>
  </section>
}
