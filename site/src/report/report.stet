// The tables under the drawing.
import widgets/tabs
import ../state
import ./headroom { Headroom }

table Sheet | title: Str {
  headroom  | "Headroom"
}

pub view Report() {
  var sheet = Sheet.headroom

  <section class="report" aria-label="Report">
    <tabs.Tabs
      id="report"
      aria-label="Tables"
      items={Sheet.all}
      selected={@sheet}
      on.select={@sheet = value}
    >
      view label(tab) { {tab.title} }
    </tabs.Tabs>
    <tabs.Panel id="report" class="tables">
      match (@sheet, state.load) {
        (_, none) => <p class="empty">"There's nothing to measure until the water goes round."</p>
        (:headroom, some(load)) => <Headroom load={load}/>
      }
    </tabs.Panel>
  </section>
}
