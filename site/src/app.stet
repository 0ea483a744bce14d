import widgets/dialog
import widgets/shortcuts
import widgets/tabs
import widgets/toasts
import widgets/tooltips
import ./drawing/side_view { SideView }
import ./report/report { Report }
import ./state
import ./state/selection
import ./views/forms { LimitsForm, PipesForm, StockForm }
import ./views/part_form { PartForm }
import ./views/part_list { PartList }
import ./views/summary { Status, Summary }
import ./views/toolbar { Toolbar }

table Form | title: Str {
  parts    | "Parts"
  stock    | "Stock"
  limits   | "Limits"
  pipes    | "Pipes"
}

var form = Form.parts

view Page() {
  var listener = shortcuts.Listener()

  <div
    on.keydown={
      if @listener.press(event, toolbar.commands) is some(shortcut) { toolbar.run(shortcut) }
    }
  >
    <header class="masthead">
      <img src="/icon.svg" alt="" width="32" height="32"/>
      <h1>"Sturgeon Water Loop"</h1>
      <p class="tagline">"Build a recirculating farm, and follow its water all the way round."</p>
      <Toolbar/>
    </header>
    <main>
      <section class="overview" aria-label="The loop">
        if state.is_unreadable {
          <p class="alert warning" role="alert">
            "Your saved loop couldn't be read, so this is a sample. A change will be saved in its place."
          </p>
        }
        <Summary/>
        <div class="hall"><Status/><SideView on.pick={@form = :parts}/></div>
      </section>
      <Controls/>
      <Report/>
    </main>
    <dialog.ConfirmDialog/>
    <toasts.ToastList/>
    <tooltips.Tooltips/>
  </div>
}

view Controls() {
  <aside aria-label="Your design">
    <tabs.Tabs
      id="forms"
      aria-label="Design"
      items={Form.all}
      selected={@form}
      on.select={@form = value}
    >
      view label(tab) { {tab.title} }
    </tabs.Tabs>
    <tabs.Panel id="forms" class="form">
      match @form {
        :parts => {
          <PartList/>
          <PartForm key={selection.part.id} part={selection.part}/>
        }
        :stock => <StockForm/>
        :limits => <LimitsForm/>
        :pipes => <PipesForm/>
      }
    </tabs.Panel>
  </aside>
}
