// What the model assumes, so that nobody takes it for more than it is.
import widgets/dialog
import ../world/evening {
  dry_requests_a_minute, longest_trip, longest_wait_for_match, longest_wait_for_pickup,
  shortest_trip, shortest_wait_for_match, shortest_wait_for_pickup,
}
import ../world/weather { dry_meters_a_minute }
import ./words { distance }

pub view About(on.close) {
  <dialog.Dialog class="about" aria-label="How it works" on.close={on.close()}>
    <header>
      <h2>"How it works"</h2>
      <button on.click={on.close()}>"Close"</button>
    </header>
    <h3>"The trap"</h3>
    <p>
      "Rain brings more requests and slower streets, so free riders run short. The nearest one may"
      " now be across the river. Each long pickup keeps a rider busy for longer, which makes the next"
      " pickup longer still, until most of the fleet is driving empty."
    </p>
    <h3 class="nearest">"Nearest rider"</h3>
    <p>
      "Each request at once gets the closest free rider, however far away. If nobody is free,"
      " requests queue in the order they came."
    </p>
    <h3 class="pooled">"Pooled"</h3>
    <p>
      "Every few seconds, all the waiting passengers and free riders are matched together. The pool"
      " makes as many matches as the radius allows, with the least total pickup time among those"
      " choices. Whoever is left stays for the next pool, unless they give up first. Even with no"
      " wait this differs from nearest rider, since a rider who comes free takes the closest request"
      " and not the oldest."
    </p>
    <h3>"Pickups and waits"</h3>
    <p>
      "Average pickup counts every pickup that a rider has been sent on, at its whole planned length,"
      " even if it's canceled or still under way. Leaving out the canceled ones would hide the"
      " longest. A study's passenger's wait counts only people who were picked up, so it can be the"
      " shorter of the two."
    </p>
    <h3>"The city"</h3>
    <ul>
      <li>
        "When it's dry, about {dry_requests_a_minute.to_fixed(0)} people a minute ask for trips of"
        " {distance(shortest_trip)} to {distance(longest_trip)}, and riders do"
        " {(F64(dry_meters_a_minute) * 0.06).to_fixed(0)} km/h. Distances and the radius are by street."
      </li>
      <li>
        "A passenger gives up after {shortest_wait_for_match} to {longest_wait_for_match} seconds with"
        " no match, and cancels if their rider hasn't come {shortest_wait_for_pickup / 60} to"
        " {longest_wait_for_pickup / 60} minutes after they asked. Both count as cancellations."
        " Neither policy knows how patient anyone is."
      </li>
      <li>"Riders accept every match, and wait wherever their last ride ended."</li>
      <li>
        "Changing a setting runs the whole hour again, as if it had been that way since 17:00."
      </li>
      <li>"The city and its numbers are made up. They show a mechanism, and forecast nothing."</li>
    </ul>
  </dialog.Dialog>
}
