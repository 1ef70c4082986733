// The record of the day, as a table or as charts.
import widgets/tabs
import ../state/replay
import ./logbook { Logbook }
import ./speed_chart { SpeedChart }
import ./thrill_chart { ThrillChart }

table Sheet | label: Str {
  riders    | "Riders"
  speeds    | "Speeds"
  thrill    | "Thrill"
}

pub view Records() {
  var sheet = Sheet.riders

  <section class="panel records" aria-label="The day's record">
    <tabs.Tabs
      id="records"
      aria-label="Record"
      items={Sheet.all}
      selected={@sheet}
      on.select={@sheet = value}
    >
      view label(tab) { {tab.label} }
    </tabs.Tabs>
    if replay.is_outdated { <span class="badge warning">"Before your change"</span> }
    <tabs.Panel id="records">
      match @sheet {
        :riders => <Logbook/>
        :speeds => <SpeedChart/>
        :thrill => <ThrillChart/>
      }
    </tabs.Panel>
  </section>
}
