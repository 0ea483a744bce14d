// The buttons along the top.
import icons { Icon }
import widgets/menus
import widgets/shortcuts { Command }
import ../rules/samples { Sample }
import ../sharing
import ../state

pub type Shortcut = undo | redo

pub const commands: List<Command<Shortcut>> = [
  Command { id: :undo, label: "Undo", keys: "mod+z" },
  Command { id: :redo, label: "Redo", keys: "mod+shift+z" },
]

pub fn run(shortcut: Shortcut) {
  match shortcut {
    :undo => state.undo_change()
    :redo => state.redo_change()
  }
}

pub view Toolbar() {
  <div class="tools">
    <button
      class="ghost icon"
      aria-label="Undo"
      data-tip="Undo"
      disabled={not state.history.can_undo()}
      on.click={run(:undo)}
    >
      <Icon name={icons.undo_2}/>
    </button>
    <button
      class="ghost icon"
      aria-label="Redo"
      data-tip="Redo"
      disabled={not state.history.can_redo()}
      on.click={run(:redo)}
    >
      <Icon name={icons.redo_2}/>
    </button>
    <button
      class="ghost icon"
      aria-label="Copy a link"
      data-tip="Copy a link to this loop"
      on.click={sharing.copy_link()}
    >
      <Icon name={icons.link}/>
    </button>
    <SampleMenu/>
  </div>
}

view SampleMenu() {
  <menus.Menu>
    view label() { "Sample loops" <Icon name={icons.chevron_down}/> }
    for sample in Sample.all {
      <menus.MenuItem aria-label={sample.title} on.click={state.open(sample.design())}>
        <span class="sample">
          <strong>{sample.title}</strong><small class="muted">{sample.summary}</small>
        </span>
      </menus.MenuItem>
    }
  </menus.Menu>
}
