// Charts of the whole hour. What's still to come is dimmed, so a change of setting shows at once.
import ../report/measures { Tallied, figure_in, tallied }
import ../report/tally { Tally, history_step }
import ../state/experiment
import ../state/playback
import ../world/weather { hour, rain_ends, rain_starts }
import ./words

// A chart's units are seconds across and its own quantity up, so y is the value negated.
fn points(values: [Int]) -> Text {
  List.filled_by(values.size, step => "{step * history_step},{-values[step]}").join(" ")
}

fn area(values: [Int]) -> Text { "0,0 {points(values)} {hour},0" }

// A round number that's at least `most`, and whose half is round too.
fn axis_top(most: Int) -> Int {
  step = if most <= 100 { 20 } else if most <= 600 { 100 } else { 200 }
  max(most, 1).ceil_div(step) * step
}

expect [0, 21, 100, 101, 601].map(axis_top) == [20, 40, 100, 200, 800]

view Plot(top: Int, label: Str, children: view()) {
  <svg viewBox="0 {-top} {hour} {top}" preserveAspectRatio="none" role="img" aria-label={label}>
    children()
    <rect class="future" x={playback.now} y={-top} width={hour - playback.now} height={top}/>
    <path class="now" d="M{playback.now} 0V{-top}"/>
  </svg>
}

view Times() {
  <div class="times" aria-hidden="true">
    for second in 0..=hour by 1200 { <span>{words.short_clock(second)}</span> }
  </div>
}

pub view FleetChart(history: List<Tally>) {
  live size = history[0].fleet.size

  <div class="fleet-chart">
    <Plot top={@size} label="Riders carrying, driving empty and free, through the hour">
      <rect class="free" y={-@size} width={hour} height={@size}/>
      <polygon class="busy" points={area(history.map(step => @size - step.fleet.free()))}/>
      <polygon class="loaded" points={area(history.map(step => step.fleet.carrying))}/>
    </Plot>
    <Times/>
  </div>
}

pub view Trends() {
  <div class="trends">
    for measure in tallied { <Trend measure={measure}/> }
  </div>
}

view Trend(measure: Tallied) {
  live title = if measure.unit == "" { measure.label } else { "{measure.label},{measure.unit}" }
  live nearest = experiment.nearest_history.map(step => figure_in(step, measure))
  live pooled = experiment.pooled_history.map(step => figure_in(step, measure))
  live ends =
    (figure_in(experiment.nearest_at_end, measure), figure_in(experiment.pooled_at_end, measure))
  live top = axis_top(max(@ends.0, @ends.1))

  <figure class="panel trend-{measure.name}">
    <figcaption>
      <h2>{@title}</h2>
      <p>
        "At 18:00: "
        <span class="nearest">"nearest {@ends.0.with_commas()}"</span>
        ", "
        <span class="pooled">"pooled {@ends.1.with_commas()}"</span>
      </p>
    </figcaption>
    <div class="scale" aria-hidden="true">
      for value in [@top, @top / 2, 0] { <span>{value.with_commas()}</span> }
    </div>
    <Plot top={@top} label="{@title} through the hour, under each policy">
      if experiment.scenario.storm != :dry {
        <rect class="wet" x={rain_starts} y={-@top} width={rain_ends - rain_starts} height={@top}/>
      }
      <path class="grid" d="M0 0H{hour}M0 {-@top / 2}H{hour}M0 {-@top}H{hour}"/>
      <polyline class="nearest" points={points(@nearest)}/>
      <polyline class="pooled" points={points(@pooled)}/>
    </Plot>
    <Times/>
  </figure>
}
