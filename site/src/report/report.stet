// The tables under the drawing.
import widgets/tabs
import ../state/answers
import ./equipment { Equipment }
import ./flows { Falls, Junctions }
import ./growth { Growth }
import ./headroom { Headroom }
import ./readings { Readings }

table Sheet | title: Str {
  headroom  | "Headroom"
  growth    | "Growth"
  equipment | "Equipment"
  water     | "Water"
  levels    | "Levels"
  junctions | "Junctions"
}

pub view Report() {
  var sheet = Sheet.headroom

  <section class="report" aria-label="Report">
    <tabs.Tabs
      id="report"
      aria-label="Tables"
      items={Sheet.all}
      selected={@sheet}
      on.select={@sheet = value}
    >
      view label(tab) { {tab.title} }
    </tabs.Tabs>
    <tabs.Panel id="report" class="tables">
      match (@sheet, answers.load) {
        (:growth, _) => <Growth/>
        (:equipment, _) => <Equipment/>
        (:levels, _) => <Falls/>
        (_, none) => <p class="empty">"There's nothing to measure until the water goes round."</p>
        (:headroom, some(load)) => <Headroom load={load}/>
        (:water, _) => <Readings/>
        (:junctions, some(load)) => <Junctions flow={load.flow}/>
      }
    </tabs.Panel>
  </section>
}
