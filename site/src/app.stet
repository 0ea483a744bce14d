import widgets/tabs
import ./drawing/side_view { SideView }
import ./views/forms { LimitsForm, StockForm }
import ./views/summary { Status, Summary }

table Form | title: Str {
  stock    | "Stock"
  limits   | "Limits"
}

view Page() {
  <div class="app">
    <header>
      <img src="/icon.svg" alt="" width="32" height="32"/>
      <h1>"Sturgeon Water Loop"</h1>
    </header>
    <main>
      <section class="overview" aria-label="The loop">
        <Summary/>
        <div class="hall"><SideView/><Status/></div>
      </section>
      <Controls/>
    </main>
  </div>
}

view Controls() {
  var form = Form.stock

  <aside aria-label="Your design">
    <tabs.Tabs
      id="forms"
      aria-label="Design"
      items={Form.all}
      selected={@form}
      on.select={@form = value}
    >
      view label(tab) { {tab.title} }
    </tabs.Tabs>
    <tabs.Panel id="forms" class="form">
      match @form {
        :stock => <StockForm/>
        :limits => <LimitsForm/>
      }
    </tabs.Panel>
  </aside>
}
