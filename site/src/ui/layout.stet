// Each side panel becomes a drawer when the window is too narrow for it.
import icons { Icon }
import widgets/dialog

// These are widths of the window, in pixels. A panel docks once that leaves the gallery about 420,
// for two columns of tiles. The details are 400 wide and the filters 296, as style.css sets them.
// Until the window is roomy, the gallery's bar may then need a second row. One row is sure to do
// from 560 with the Filter button, and from about 500 without it.
pub table Panel | label: Str       | least_window_width: Int | roomy_window_width: Int {
  filters       | "Facets"         | 1120                    | 1200
  details       | "Selected level" | 820                     | 960
}

var window_width = Window.size().0
var open_drawer: Panel? = none

pub live is_gallery_cramped =
  Panel.all.any(panel => fits(panel) and @window_width < panel.roomy_window_width)

task follow_window {
  loop {
    await Window.wait_for(["resize"])
    @window_width = Window.size().0
    if @open_drawer is some(panel) and fits(panel) { @open_drawer = none }
  }
}

pub fn fits(panel: Panel) -> Bool { @window_width >= panel.least_window_width }

pub fn bring_up(panel: Panel) {
  if not fits(panel) { @open_drawer = panel }
}

// A drawer is a dialog, and the page never hears the keys that are pressed in one.
pub view SidePanel(panel: Panel, children: view(), on.drawer_key: KeyEvent) {
  if fits(panel) {
    <aside class="docked {panel.name}" aria-label={panel.label}>children()</aside>
  } else if @open_drawer == panel {
    <dialog.Sheet
      class="drawer"
      side={if panel == :filters { :left } else { :right }}
      aria-label={panel.label}
      on.close={@open_drawer = none}
      on.keydown={on.drawer_key(event)}
    >
      <button class="ghost small back" on.click={@open_drawer = none}>
        <Icon name={icons.arrow_left}/>"Back to the levels"
      </button>
      <div class="contents">children()</div>
    </dialog.Sheet>
  }
}
