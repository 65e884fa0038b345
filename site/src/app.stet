import icons { Icon }
import widgets/dialog
import widgets/toasts
import widgets/tooltips
import ./solver { max_limit }
import ./ui/catalog
import ./ui/facet_panel { FacetPanel }
import ./ui/gallery { Gallery }
import ./ui/inspector { Inspector }
import ./ui/level_editor { LevelEditor }
import ./ui/tray { Tray }
import ./ui/wording { folds_text }

view Page() {
  <div class="studio">
    <Masthead/>
    <main class="workspace">
      <aside class="filters" aria-label="Facets"><FacetPanel/></aside>
      <Gallery/>
      <Tray/>
      <aside class="details" aria-label="Selected level"><Inspector/></aside>
    </main>
    <dialog.ConfirmDialog/>
    <toasts.ToastList/>
    <tooltips.Tooltips/>
  </div>
}

view Masthead() {
  var is_editing = false

  <header class="masthead">
    <img src="/icon.svg" alt="" width="34" height="34"/>
    <hgroup>
      <h1>"Levels by Their Solutions"</h1>
      <p class="summary" role="status">
        if catalog.is_solving {
          "Solving every level within {folds_text(catalog.limit)}…"
        } else {
          "{catalog.library.entries.size.with_noun("distinct level", "distinct levels")}, "
          "with {catalog.library.duplicate_count().with_noun("duplicate", "duplicates")} folded in"
        }
      </p>
    </hgroup>
    <LimitPicker/>
    <button class="ghost" on.click={@is_editing = true}>
      <Icon name={icons.file_plus}/>"Your levels"
    </button>
  </header>
  if @is_editing { <LevelEditor on.close={@is_editing = false}/> }
}

view LimitPicker() {
  <div class="limit">
    <span id="limit-label">"Fold limit"</span>
    <div class="segmented" role="group" aria-labelledby="limit-label">
      for limit in 2..=max_limit {
        <button
          aria-label="Limit of {limit} folds"
          aria-pressed={limit == catalog.limit}
          on.click={catalog.set_limit(limit)}
        >
          "{limit}"
        </button>
      }
    </div>
  </div>
}
