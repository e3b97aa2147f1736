// One policy's side of the console: its readout so far, its map, and what its riders are doing.
import ../dispatch/policy { Policy, no_limit, no_wait }
import ../dispatch/run { Run }
import ../report/tally { Fleet, Tally }
import ./charts { FleetChart }
import ./live_map { LiveMap }
import ./words

fn describe(policy: Policy) -> Text {
  :pooled(settings) = policy else return "Each request at once, however far"
  timing = if settings.window == no_wait { "every second" } else { "every {settings.window} s" }
  reach = if settings.radius == no_limit {
    "however far"
  } else {
    "within {words.distance(settings.radius)}"
  }

  "Solved {timing}, {reach}"
}

pub view PolicyPanel(run: Frozen<Run>, tally: Tally, history: List<Tally>) {
  live is_nearest = run.policy is :nearest_rider
  live title = words.policy(run.policy)

  <section
    class="panel"
    class.nearest={@is_nearest}
    class.pooled={not @is_nearest}
    aria-label={@title}
  >
    <header><h2>{@title}</h2><p class="rule">{describe(run.policy)}</p></header>
    <Readout tally={tally}/>
    <LiveMap run={run} title={@title}/>
    <footer class="fleet">
      <FleetBar fleet={tally.fleet}/>
      <FleetChart history={history}/>
    </footer>
  </section>
}

view Readout(tally: Tally) {
  (passengers, fleet) = (tally.passengers, tally.fleet)

  <dl class="readout">
    <div class="completed">
      <dt>"Completed trips"</dt>
      <dd>{passengers.completed.with_commas()}</dd>
      <dd>"of {passengers.requested.with_noun("request", "requests")}"</dd>
    </div>
    <div class="cancellations">
      <dt>"Cancellations"</dt>
      <dd>{passengers.cancellations().with_commas()}</dd>
      <dd>"{passengers.canceled} during pickup"</dd>
    </div>
    <div class="empty-driving">
      <dt>"Empty driving"</dt>
      <dd>"{fleet.empty_km().with_commas()} km"</dd>
      <dd>
        if fleet.empty_percent() is some(share) { "{share}% of distance" } else { "none yet" }
      </dd>
    </div>
    <div class="pickup">
      <dt>"Average pickup"</dt>
      <dd>
        if fleet.average_pickup() is some(seconds) { {words.minutes(seconds)} } else { "–" }
      </dd>
      <dd>"minutes, as planned"</dd>
    </div>
  </dl>
}

view FleetBar(fleet: Fleet) {
  live percent_each = 100.0 / F64(fleet.size)

  <p>{words.fleet_summary(fleet)}</p>
  <div class="bar" aria-hidden="true">
    <span class="carrying" style.width="{F64(fleet.carrying) * @percent_each}%"></span>
    <span class="driving-empty" style.width="{F64(fleet.driving_empty) * @percent_each}%"></span>
  </div>
}
