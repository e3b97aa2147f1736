// The closer looks that are under the maps, one at a time.
import widgets/tabs
import ../state/playback
import ./many_evenings { ManyEvenings }
import ./passenger_log { PassengerLog }
import ./pool_inspector { PoolInspector }
import ./heat_map { HeatMap }
import ./steady_buttons { SteadyPanel }

table Tab    | label: Str {
  settings   | "When does waiting help?"
  evenings   | "Over many evenings"
  pool       | "Inside a pool"
  passengers | "Every passenger"
}

pub view Studies() {
  var shown = Tab.settings

  fn show(tab: Tab) {
    @shown = tab

    // While the hour plays, pools go by too fast to read.
    if tab == :pool { playback.pause() }
  }

  <SteadyPanel class="panel studies" aria-label="A closer look">
    <tabs.Tabs
      id="studies"
      aria-label="A closer look"
      items={Tab.all}
      selected={@shown}
      on.select={show(value)}
    >
      view label(tab) { {tab.label} }
    </tabs.Tabs>
    <tabs.Panel id="studies">
      match @shown {
        :settings => <HeatMap/>
        :evenings => <ManyEvenings/>
        :pool => <PoolInspector/>
        :passengers => <PassengerLog/>
      }
    </tabs.Panel>
  </SteadyPanel>
}
