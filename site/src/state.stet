// The design that's being worked on, and what follows from it.
import storage
import widgets/dialog
import ./notices
import ./rules/batch { Forecast, forecast }
import ./rules/bottleneck { bottleneck }
import ./rules/capacity { capacity, load_on, verdict }
import ./rules/design { Design, Plan }
import ./rules/editing { add_part, set_units, swap_model, switch_stage }
import ./rules/growth { NoPlan }
import ./rules/history { History }
import ./rules/leveling { find_levels_no_worse }
import ./rules/parts { Model, Part, Units, WaterLevel, sample_figures }
import ./rules/samples { Sample }
import ./rules/treatment { Reading }
import ./rules/water { Substance, settled }

pub type Outlook = planned(Forecast) | unplanned(NoPlan)

live saved = storage.slot("design", Sample.grow_out.design(), on.outside_change: follow_other_tab())
pub var history = History(@saved.value)
var selected_id: u8? = none

// While a part is being dragged, the page shows the design as it would be if that were dropped.
var dragged: (u8, WaterLevel)? = none

pub live is_unreadable = @saved.is_unreadable
pub live at_rest: Design = @saved.value
pub live current: Design = with_level(@at_rest, @dragged)

pub live selected: Part =
  @current.parts.first_where(part => part.id == @selected_id) else @current.parts[0]

pub live profile = @current.profile()
pub live load = load_on(@current)
pub live outcome = verdict(@current)
pub live most_fish = capacity(@current)
pub live feed_limit = bottleneck(@current)
pub live outlook = outlook_for(@current)
live water = Substance.all.map(substance => settled(@current, try @load, substance))

fn outlook_for(design: Design) -> Outlook {
  :planned(forecast(design) catch why { return :unplanned(why) })
}

// A reading for each part, or none if the water doesn't go round or doesn't settle.
pub fn readings(substance: Substance) -> List<Reading>? { @water[Int(substance)] }

fn follow_other_tab() { @history.follow(@saved.value) }

pub fn change(make_change: fn(edit Design)) {
  var next = copy @saved.value
  make_change(edit next)
  @history.change(next)
  @saved.set(next)
}

pub fn undo_change() {
  if not @history.can_undo() { return }
  @history.undo()
  @saved.set(@history.present)
}

pub fn redo_change() {
  if not @history.can_redo() { return }
  @history.redo()
  @saved.set(@history.present)
}

// A sample that was saved before there were plans has none.
fn is_sample(design: Design) -> Bool {
  Sample.all.any(sample => {
    design == sample.design() or design == Design { ..sample.design(), plan: Plan {} }
  })
}

// Only one design is kept, so this asks before it replaces someone's own work.
pub action open(design: Design) {
  queue if running

  is_own_work = @saved.value != design and not is_sample(@saved.value)
  detail = "Undo can bring yours back, but only until you leave this page."
  if is_own_work
      and not await dialog.confirm("Replace your loop?", detail: detail, accept: "Replace") {
    return
  }

  if is_own_work { @history.replace(design) } else { @history.change(design) }
  @saved.set(design)
  @selected_id = none
}

pub fn change_part(id: u8, make_change: fn(edit Part)) {
  at = position_of(id) else return
  change(it => make_change(edit it.parts[at]))
}

fn position_of(id: u8) -> Size? { @saved.value.parts.find_where(part => part.id == id) }

fn with_level(take design: Design, moved: (u8, WaterLevel)?) -> Design {
  (id, level) = moved else return design
  if design.parts.find_where(part => part.id == id) is some(at) { design.parts[at].level = level }
  design
}

pub fn drag_to(id: u8, level: WaterLevel) { @dragged = (id, level) }

pub fn cancel_drag() { @dragged = none }

pub fn drop() {
  (id, level) = @dragged.take() else return
  change_part(id, it => it.level = level)
}

pub fn select(id: u8) { @selected_id = id }

pub fn add(model: Model) {
  change_and_level(it => @selected_id = add_part(edit it, model))
}

pub fn swap(id: u8, model: Model) {
  at = position_of(id) else return
  was = copy @saved.value.parts[at]
  change_and_level(it => swap_model(edit it, at, model))
  if was.figures != sample_figures(was.model) {
    notices.show(
      "The figures that you entered were replaced by this type's samples. Undo brings them back.",
      kind: :warning,
    )
  }
}

pub fn add_units(id: u8, count: Int) {
  at = position_of(id) else return
  units = Units.of(@saved.value.parts[at].units + count) else return
  change_and_level(it => set_units(edit it, at, units))
}

pub fn switch(id: u8, is_on: Bool) {
  at = position_of(id) else return
  change(it => switch_stage(edit it, at, is_on))
}

pub fn remove(id: u8) { change(it => it.parts.retain(part => part.id != id)) }

// Makes a change that may move other parts up or down, and says so if it did.
fn change_and_level(make_change: fn(edit Design)) {
  before = copy @saved.value.parts
  change(make_change)
  if @saved.value.parts.any(now => before.any(was => was.id == now.id and was.level != now.level)) {
    notices.show("The levels were set again, so that the water still falls.")
  }
}

pub fn set_levels() {
  pumps = @saved.value.parts.filter(part => part.model.kind == :pump)
  if not pumps.is_empty() and pumps.all(pump => not pump.is_on) {
    notices.show("No levels can work until a pump is switched on.", kind: :warning)
    return
  }

  match find_levels_no_worse(@saved.value) {
    none => notices.show(
      "No levels were found that work. Try a stronger pump or wider pipes.",
      kind: :warning,
    )
    some(mended) if mended == @saved.value => notices.show("The levels are already set.")
    some(mended) => change(it => it = mended)
  }
}
