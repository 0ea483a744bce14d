// The parts of the loop in order, to choose from, add to, switch and rearrange.
import icons { Icon }
import extra/sortable { Sortable }
import widgets/menus
import ../rules/design { max_parts }
import ../rules/parts { Kind, Model, Part, Units }
import ../state
import ../state/part_edits
import ../state/selection

pub view PartList() {
  <div class="parts">
    <div class="first"><PartRow part={state.current.parts[0]}/></div>
    <Sortable
      items={state.current.parts[1..]}
      id={part => part.id}
      name={part => "{part.model.title}"}
      label="Parts after the tanks"
      by_handle_only
      on.move={state.change(it => value.apply(edit it.parts, part => part.id))}
    >
      view row(part) { <PartRow part={part}/> }
    </Sortable>
    <div class="row">
      <AddMenu/>
      <button on.click={part_edits.set_levels()}>
        <Icon name={icons.trending_down}/>"Set levels"
      </button>
    </div>
  </div>
}

view PartRow(part: Part) {
  title = part.model.title

  <div class="part">
    <button
      class="plain pick"
      aria-pressed={part.id == selection.part.id}
      on.click={selection.select(part.id)}
    >
      {title}
    </button>
    if part.model.kind != :tanks {
      <input
        type="checkbox"
        role="switch"
        aria-label="{title} on"
        data-tip="Switch on or off"
        checked={part.is_on}
        on.change={part_edits.switch(part.id, checked)}
      />
    }
    <UnitButton part={part} step={-1} label="One fewer {title.lower_ascii()}"/>
    <span class="units">{part.units}</span>
    <UnitButton part={part} step={1} label="One more {title.lower_ascii()}"/>
  </div>
}

view UnitButton(part: Part, step: Int, label: Str) {
  <button
    class="ghost icon small"
    aria-label={label}
    disabled={Units.of(part.units + step) is none}
    on.click={part_edits.add_units(part.id, step)}
  >
    <Icon name={if step > 0 { icons.plus } else { icons.minus }}/>
  </button>
}

view AddMenu() {
  is_full = state.current.parts.size == max_parts

  <menus.Menu class="primary" disabled={is_full}>
    view label() {
      if is_full { "The loop is full" } else { <Icon name={icons.plus}/>"Add a part" }
    }
    for kind in Kind.all.filter(it => it != :tanks) {
      <div role="group" aria-label={kind.title}>
        <small class="kind muted" aria-hidden="true">{kind.title}</small>
        for model in Model.all.filter(it => it.kind == kind) {
          <menus.MenuItem on.click={part_edits.add(model)}>{model.title}</menus.MenuItem>
        }
      </div>
    }
  </menus.Menu>
}
