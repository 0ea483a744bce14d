// The buttons along the top.
import icons { Icon }
import widgets/menus
import widgets/shortcuts { Command }
import ../rules/samples { Sample }
import ../sharing
import ../state
import ../state/replacing
import ./about { About }

pub type Shortcut = undo | redo

pub const commands: List<Command<Shortcut>> = [
  Command { id: :undo, label: "Undo", keys: "mod+z" },
  Command { id: :redo, label: "Redo", keys: "mod+shift+z" },
]

pub fn run(shortcut: Shortcut) {
  match shortcut {
    :undo => state.undo()
    :redo => state.redo()
  }
}

pub view Toolbar() {
  var is_explaining = false

  <div class="tools dark">
    <button
      class="ghost icon"
      aria-label="Undo"
      data-tip="Undo"
      disabled={not state.can_undo}
      on.click={run(:undo)}
    >
      <Icon name={icons.undo_2}/>
    </button>
    <button
      class="ghost icon"
      aria-label="Redo"
      data-tip="Redo"
      disabled={not state.can_redo}
      on.click={run(:redo)}
    >
      <Icon name={icons.redo_2}/>
    </button>
    <button
      class="ghost icon"
      aria-label="Copy a link"
      data-tip="Copy a link to this loop"
      on.click={sharing.copy_link()}
    >
      <Icon name={icons.link}/>
    </button>
    <button
      class="ghost icon"
      aria-label="How it works"
      data-tip="How it works"
      on.click={@is_explaining = true}
    >
      <Icon name={icons.info}/>
    </button>
    <SampleMenu/>
  </div>
  if @is_explaining { <About on.close={@is_explaining = false}/> }
}

view SampleMenu() {
  <menus.Menu>
    view label() { "Sample loops" <Icon name={icons.chevron_down}/> }
    for sample in Sample.all {
      <menus.MenuItem aria-label={sample.title} on.click={replacing.open(sample.design())}>
        <span class="sample">
          <strong>{sample.title}</strong><small class="muted">{sample.summary}</small>
        </span>
      </menus.MenuItem>
    }
  </menus.Menu>
}
