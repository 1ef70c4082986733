// The record of the day, as a table or as a chart.
import widgets/tabs
import ../state/replay
import ./logbook { Logbook }
import ./speed_chart { SpeedChart }

table Sheet | label: Str {
  riders    | "Riders"
  speeds    | "Speeds"
}

pub view Records() {
  var sheet = Sheet.riders

  <section class="panel records" aria-label="The day's record">
    <tabs.Tabs
      id="records"
      aria-label="Record"
      items={Sheet.all}
      selected={@sheet}
      on.select={@sheet = value}
    >
      view label(tab) { {tab.label} }
    </tabs.Tabs>
    if replay.is_outdated { <span class="badge warning">"Before your change"</span> }
    <tabs.Panel id="records">
      match @sheet {
        :riders => <Logbook/>
        :speeds => <SpeedChart/>
      }
    </tabs.Panel>
  </section>
}
