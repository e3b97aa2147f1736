// Every request of the evening, with how it went under each policy.
import extra/data_table { DataTable, FilterOption, Query, column }
import ../report/fates { Fate, Fates, ServedBy }
import ../report/stage { Stage }
import ../state/experiment
import ../state/playback
import ./landmarks { go_to_maps }
import ./words

table outcome(stage: Stage) -> Str {
  :completed              => "Completed"
  :gave_up                => "Gave up unmatched"
  :canceled               => "Canceled in pickup"
  :riding                 => "Riding"
  :rider_coming           => "Rider on the way"
  :waiting or :yet_to_ask => "Waiting"
}

fn watch(row: Fates) {
  experiment.follow(Size(row.number - 1))
  playback.replay_slowly_from(row.asked_at)
  go_to_maps()
}

pub view PassengerLog() {
  var query = Query { page_size: 10 }

  live rows = fates.of_everyone(experiment.comparison)
  live choices = ServedBy.all.map(group => FilterOption { value: group.name, label: group.label })
  live columns = [
    column("number", "Passenger", also_shows: ["name"]),
    column("asked_at", "Asked", searchable: false),
    column("nearest.stage", "Nearest rider", searchable: false),
    column("nearest.wait", "Nearest wait", searchable: false),
    column("pooled.stage", "Pooled", searchable: false),
    column("pooled.wait", "Pooled wait", searchable: false),
    column("served_by", "Served by", options: @choices, searchable: false),
  ]
  live table =
    data_table.table(@rows, row => "{row.number}", @columns, @query, on.query: @query = value)

  fn served(group: ServedBy) -> Text { @rows.count(row => row.served_by == group).with_commas() }

  <p class="summary">
    "The same {@rows.size.with_commas()} people ask under both policies. "
    <b class="pooled">"{served(:only_pooled)} are served only by pooling"</b>
    ", and "
    <b class="nearest">"{served(:only_nearest)} only by nearest rider"</b>
    ". Another {served(:unfinished)} are still waiting or riding at 18:00, under one or both."
    " Pick a number to follow that passenger."
  </p>
  <DataTable table={@table} label="Passengers">
    view cell(row, field) {
      match field {
        "number" => <FollowButton row={row}/>
        "asked_at" => "{words.clock(row.asked_at)}"
        "nearest.stage" => <Outcome fate={row.nearest}/>
        "nearest.wait" => "{wait(row.nearest)}"
        "pooled.stage" => <Outcome fate={row.pooled}/>
        "pooled.wait" => "{wait(row.pooled)}"
        else => "{row.served_by.label}"
      }
    }
  </DataTable>
}

view FollowButton(row: Fates) {
  <button class="link" aria-label="Follow passenger {row.number}" on.click={watch(row)}>
    {row.name}
  </button>
}

fn wait(fate: Fate) -> Text { fate.wait.map(words.minutes) else "–" }

view Outcome(fate: Fate) {
  <span class.served={fate.stage == :completed} class.lost={fate.stage is :gave_up | :canceled}>
    {outcome(fate.stage)}
  </span>
}
