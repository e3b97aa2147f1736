// The four tabs under the charts, each of which is a closer look.
import widgets/tabs
import ../state/playback
import ./many_evenings { ManyEvenings }
import ./passenger_log { PassengerLog }
import ./pool_inspector { PoolInspector }
import ./heat_map { HeatMap }
import ./stray_presses/steady_buttons { SteadyPanel }

table Tab    | label: Str {
  heat_map   | "When does waiting help?"
  evenings   | "Over many evenings"
  pool       | "Inside a pool"
  passengers | "Every passenger"
}

pub view CloserLook() {
  var shown = Tab.heat_map

  fn show(tab: Tab) {
    @shown = tab

    // While the hour plays, pools go by too fast to read.
    if tab == :pool { playback.pause() }
  }

  // A least height keeps the page from jumping as the tabs change.
  <SteadyPanel class="panel closer-look" least_rems={34} aria-label="A closer look">
    <tabs.Tabs
      id="closer-look"
      aria-label="A closer look"
      items={Tab.all}
      selected={@shown}
      on.select={show(value)}
    >
      view label(tab) { {tab.label} }
    </tabs.Tabs>
    <tabs.Panel id="closer-look">
      match @shown {
        :heat_map => <HeatMap/>
        :evenings => <ManyEvenings/>
        :pool => <PoolInspector/>
        :passengers => <PassengerLog/>
      }
    </tabs.Panel>
  </SteadyPanel>
}
