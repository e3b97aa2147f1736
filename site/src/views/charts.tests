import test_tabs { BrowserTab, css, role }
import ../dispatch/policy { Policy }
import ../testing/page { open_at, text_of }
import ../testing/recount { canceled_by, completed_by, gave_up_by, is_carrying, is_driving_empty }
import ../testing/samples { pooled, run_of, usual }

with test_tabs

fn has_point(tab: BrowserTab, selector: Str, second: Int, value: Int) -> Bool {
  " {tab.attribute(css(selector), "points") else ""} ".contains(" {second},{-value} ")
}

test "each line and band is drawn from its own policy and measure" {
  (side, policy) = each(("nearest", Policy.nearest_rider), ("pooled", pooled(700, 10)))
  run = run_of(usual, policy)
  tab = open_at(900)
  tab.type("Pickup radius", "1")
  for second in [600, 2100, 3600] {
    lost = canceled_by(run, second) + gave_up_by(run, second)
    carrying = run.ledger.matches.count(made => is_carrying(made, second))
    empty = run.ledger.matches.count(made => is_driving_empty(made, second))
    expect has_point(tab, ".trend-trips polyline.{side}", second, completed_by(run, second))
    expect has_point(tab, ".trend-cancellations polyline.{side}", second, lost)
    expect has_point(tab, ".{side} .fleet-chart .loaded", second, carrying)
    expect has_point(tab, ".{side} .fleet-chart .busy", second, carrying + empty)
  }

  expect text_of(tab, ".trend-trips span.{side}")
    == "{side} {completed_by(run, 3600).with_commas()}"
  expect tab.attribute(css(".trend-trips .future"), "x") == "900"

  // The panel's own tests check this figure.
  tab.type("Time", "3600")
  expect "{text_of(tab, ".trend-empty_km span.{side}")} km"
    == "{side} {text_of(tab, ".{side} .empty-driving dt + dd")}"
  km = text_of(tab, ".trend-empty_km span.{side}").replace(",", "").cut(' ').1?.to_int()
  expect has_point(tab, ".trend-empty_km polyline.{side}", 3600, km else panic("no figure"))
}

test "a chart's scale reaches the higher of its two lines" {
  tab = open_at(0)
  (nearest, ours) = (run_of(usual, :nearest_rider), run_of(usual, pooled(2000, 10)))
  lost = canceled_by(nearest, 3600) + gave_up_by(nearest, 3600)
  for (measure, most) in [("trips", completed_by(ours, 3600)), ("cancellations", lost)] {
    expect tab.texts(css(".trend-{measure} .scale span"))[0] == axis_top(most).with_commas()
  }
}

test "there are three charts, and none is of the wait" {
  tab = open_at(0)
  expect tab.texts(css(".trends :is(h2, p)")) == [
    "Completed trips",
    "At 18:00: nearest 859, pooled 1,168",
    "Cancellations",
    "At 18:00: nearest 382, pooled 101",
    "Empty driving, km",
    "At 18:00: nearest 1,596, pooled 883",
  ]
  expect tab.is_visible(role(:img, "Empty driving, km through the hour, under each policy"))
}
