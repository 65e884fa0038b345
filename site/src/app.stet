import icons { Icon }
import widgets/dialog
import widgets/shortcuts
import widgets/toasts
import widgets/tooltips
import ./solver { max_limit }
import ./ui/catalog
import ./ui/facet_panel { FacetPanel }
import ./ui/gallery { Gallery }
import ./ui/help { Help, Shortcut, commands }
import ./ui/inspector { Inspector }
import ./ui/layout { SidePanel }
import ./ui/level_editor { LevelEditor }
import ./ui/selection
import ./ui/tray { Tray }
import ./ui/wording { folds_text }

var shows_help = false

fn run(shortcut: Shortcut) {
  match shortcut {
    :next_level => selection.pick_neighbor(1)
    :previous_level => selection.pick_neighbor(-1)
    :gather => selection.add_or_remove()
    :help => @shows_help = true
  }
}

view Page() {
  var listener = shortcuts.Listener()

  fn hear(key: KeyEvent) {
    if @listener.press(key, commands) is some(id) { run(id) }
  }

  <div class="studio" on.keydown={hear(event)}>
    <Masthead/>
    <main class="workspace">
      <SidePanel panel={:filters}><FacetPanel/></SidePanel>
      <Gallery/>
      <Tray/>
      <SidePanel panel={:details} on.drawer_key={hear(value)}><Inspector/></SidePanel>
    </main>
    if @shows_help { <Help on.close={@shows_help = false}/> }
    <dialog.ConfirmDialog/>
    <toasts.ToastList/>
    <tooltips.Tooltips/>
  </div>
}

view Masthead() {
  var is_editing = false

  <header class="masthead">
    <img src="/icon.svg" alt="" width="34" height="34"/>
    <hgroup>
      <h1>"Levels by Their Solutions"</h1>
      <p class="summary" role="status">
        if catalog.is_solving {
          "Solving every level within {folds_text(catalog.limit)}…"
        } else {
          "{catalog.library.entries.size.with_noun("distinct level", "distinct levels")}, "
          "with {catalog.library.duplicate_count().with_noun("duplicate", "duplicates")} folded in"
        }
      </p>
    </hgroup>
    <LimitPicker/>
    <button class="ghost" on.click={@is_editing = true}>
      <Icon name={icons.file_plus}/>"Your levels"
    </button>
    <button class="ghost" aria-label="How it works" on.click={@shows_help = true}>
      <Icon name={icons.info}/><span class="wide-only">"How it works"</span>
    </button>
  </header>
  if @is_editing { <LevelEditor on.close={@is_editing = false}/> }
}

view LimitPicker() {
  <div class="limit">
    <span id="limit-label">"Fold limit"</span>
    <div class="segmented" role="group" aria-labelledby="limit-label">
      for limit in 2..=max_limit {
        <button
          aria-label="Limit of {limit} folds"
          aria-pressed={limit == catalog.limit}
          on.click={catalog.set_limit(limit)}
        >
          "{limit}"
        </button>
      }
    </div>
  </div>
}
