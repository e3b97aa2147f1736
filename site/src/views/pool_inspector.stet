// The latest pool, as a map and as the table of pickup times that was solved.
import browser
import icons { Icon }
import ../matching/pool { Plan }
import ../report/pool_inspection { Outcome, PoolInspection }
import ../state/experiment
import ../state/playback
import ../world/streets { Point, height, width }
import ./shapes
import ./stray_presses/steady_buttons { SteadyButtons }
import ./street_map { StreetMap }
import ./words

pub view PoolInspector() {
  live run = experiment.comparison.pooled
  live number = pool_inspection.number_at(@run, playback.now)
  live inspection = PoolInspection(experiment.city, @run, @number)
  live wins = pool_inspection.wins(experiment.city, @run)
  live next_win = @wins.first_where(at => at > playback.now) else @wins.first()

  <div class="inspector">
    <SteadyButtons class="steps">
      <button disabled={@number == 0} on.click={playback.stop_at(@run.rounds[@number - 1].roll.at)}>
        <Icon name={icons.chevron_left}/>"Previous pool"
      </button>
      <button
        disabled={@number == @run.rounds.size - 1}
        on.click={playback.stop_at(@run.rounds[@number + 1].roll.at)}
      >
        "Next pool"<Icon name={icons.chevron_right}/>
      </button>
      <button disabled={@next_win is none} on.click={playback.stop_at(@next_win else return)}>
        <Icon name={icons.sparkles}/>"Find one where solving wins"
      </button>
    </SteadyButtons>
    <PoolMap inspection={@inspection}/>
    <div class="working">
      <h3>
        "{words.clock(@inspection.roll.at)}: "
        "{@inspection.roll.passengers.size.with_noun("passenger", "passengers")}"
        " waiting, {@inspection.roll.riders.size.with_noun("rider", "riders")} free"
      </h3>
      if @inspection.solved.matches == 0 {
        <p class="nothing">
          "No match can be made in this pool. Anyone who's waiting stays for the next, unless they"
          " give up first."
        </p>
      } else {
        <ul class="plans">
          <li class="solved"><b>"Solved as one problem: "</b>{describe(@inspection.solved)}</li>
          <li class="in-order">
            <b>"Nearest first, same radius: "</b>{describe(@inspection.in_order)}
          </li>
        </ul>
        <Matrix inspection={@inspection}/>
      }
    </div>
  </div>
}

fn describe(outcome: Outcome) -> Text {
  "{outcome.matches.with_noun("match", "matches")}, {words.minutes(outcome.seconds)} of pickups"
}

fn place(corner: Int) -> Point { experiment.city.position(corner) }

fn links(inspection: PoolInspection, plan: Plan) -> Text {
  var path = ""
  for passenger, choice in plan {
    rider = inspection.roll.riders[choice else continue]
    path.add(shapes.line([
      place(rider.corner),
      place(inspection.roll.passengers[passenger].corner),
    ]))
  }

  path
}

view PoolMap(inspection: PoolInspection) {
  <div class="pool-map" role="img" aria-label="The pool's riders and passengers, and both plans">
    <StreetMap/>
    <svg viewBox="0 0 {width} {height}">
      <path class="solved" d={links(inspection, inspection.solved.plan)}/>
      <path class="in-order" d={links(inspection, inspection.in_order.plan)}/>
      <path
        class="riders"
        d={shapes.dots(inspection.roll.riders.map(rider => place(rider.corner)))}
      />
      <path
        class="passengers"
        d={shapes.dots(inspection.roll.passengers.map(waiting => place(waiting.corner)))}
      />
    </svg>
    <p>
      <span class="rider-key">"●"</span>
      " Free rider "
      <span class="passenger-key">"●"</span>
      " Passenger"
    </p>
  </div>
}

view Matrix(inspection: PoolInspection) {
  var is_too_wide = false
  var is_too_tall = false

  live passengers = inspection.reachable_passengers()
  live riders = inspection.notable_riders()

  // Many browsers hide their scroll bars, so the page has to say that the table is cut off.
  fn watch_fit(box: HTMLElement) {
    observer = ResizeObserver(_ => {
      @is_too_wide = box.scroll_width > box.client_width
      @is_too_tall = box.scroll_height > box.client_height
    })

    observer.observe(box)
    observer.observe(box.first_element_child else panic("the box holds the table"))
  }

  if @is_too_wide or @is_too_tall {
    <p class="more">
      if @is_too_wide {
        <span>
          "Scroll sideways for all {@passengers.size} passengers "<Icon name={icons.arrow_right}/>
        </span>
      }
      if @is_too_tall {
        <span>"Scroll down for all {@riders.size} riders "<Icon name={icons.arrow_down}/></span>
      }
    </p>
  }
  <div
    class="matrix"
    tabindex="0"
    role="region"
    aria-label="Pickup times"
    on.mount={watch_fit(element)}
  >
    <table>
      <thead>
        <tr>
          <th scope="row">"Passenger"</th>
          for passenger in @passengers {
            <th scope="col">"#{inspection.roll.passengers[passenger].id + 1}"</th>
          }
        </tr>
      </thead>
      <tbody>
        for rider in @riders {
          <tr>
            <th scope="row">"Rider {inspection.roll.riders[rider].id + 1}"</th>
            for passenger in @passengers {
              <Pickup inspection={inspection} passenger={passenger} rider={rider}/>
            }
          </tr>
        }
      </tbody>
    </table>
  </div>
  <small>
    "Pickup times in minutes, with a dot for a rider who's outside the radius. The table leaves out"
    " passengers with nobody in reach, and unused riders who aren't among anyone's three nearest."
  </small>
}

view Pickup(inspection: PoolInspection, passenger: Size, rider: Size) {
  is_solved = inspection.solved.plan[passenger] == some(rider)

  <td class.solved={is_solved} class.in-order={inspection.in_order.plan[passenger] == some(rider)}>
    if inspection.pool.pickups[passenger][rider] is some(seconds) {
      {words.minutes(seconds)}
    } else {
      "·"
    }
    if is_solved { <span class="sr-only">" matched"</span> }
  </td>
}
