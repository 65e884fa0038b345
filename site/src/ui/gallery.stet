// The levels, as a grid of tiles.
import icons { Icon }
import ../facets { Order }
import ../library { Entry }
import ../picture { Picture }
import ../roles { role_of }
import ./browsing
import ./catalog
import ./drawing { Drawing }
import ./gathering
import ./layout
import ./player
import ./role_badge { RoleBadge }
import ./selection
import ./wording { choice_text, difficulty_text, remark_text, verdict }

pub view Gallery() {
  <section class="gallery" aria-label="Levels">
    <Toolbar/>
    if catalog.is_damaged { <DamageNotice/> }
    <ul class="tiles" class.stale={catalog.is_solving}>
      for entry in browsing.shown key entry.level() {
        <Tile entry={entry} is_selected={entry.level() == selection.sheet}/>
      }
    </ul>
    if browsing.shown.is_empty() {
      <p class="empty">
        if catalog.is_solving {
          <span class="spinner"></span>"Trying every way to fold every level…"
        } else if not catalog.library.entries.is_empty() {
          "No level fits all of that. Try taking a filter away."
        } else if not catalog.is_damaged {
          "The library is empty. Add some levels under “Your levels”."
        }
      </p>
    }
  </section>
}

view DamageNotice() {
  <div class="damage alert danger" role="alert">
    <p><strong>"Your levels couldn't be read."</strong></p>
    if catalog.mistake is some(mistake) {
      <p>{remark_text(mistake)}</p>
      <p>"Nothing was erased. Mend the text under “Your levels”."</p>
    } else {
      <p>"What this browser saved is too damaged to open. Add them again under “Your levels”."</p>
    }
  </div>
}

view Toolbar() {
  <div class="toolbar" class.cramped={layout.is_gallery_cramped}>
    <h2 class="tally" aria-live="polite">{browsing.shown.size.with_noun("level", "levels")}</h2>
    if not layout.fits(:filters) {
      <button class="primary" on.click={layout.bring_up(:filters)}>
        <Icon name={icons.sliders_horizontal}/>"Filter"
      </button>
    }
    <input
      type="search"
      aria-label="Find by name"
      placeholder="Find by name"
      value={browsing.search}
      on.input={browsing.set_search(value)}
    />
    <select aria-label="Order" value={browsing.order} on.change={browsing.set_order(value)}>
      for order in Order.all { <option value={order.name}>{order.label}</option> }
    </select>
    if browsing.is_narrowed {
      <div class="chosen">
        for choice in browsing.filter.chosen key choice {
          text = choice_text(choice, catalog.library.limit)
          <button class="small" aria-label="Remove {text}" on.click={browsing.toggle(choice)}>
            {text}<Icon name={icons.x}/>
          </button>
        }
        <button class="link" on.click={browsing.clear()}>"Clear all"</button>
      </div>
    }
  </div>
}

view Tile(entry: Entry, is_selected: Bool) {
  live is_gathered = gathering.sequence.has(entry.level())

  <li
    id={if is_selected { "selected-tile" }}
    class="tile"
    class.selected={is_selected}
    class.unsolved={entry.profile is none}
  >
    <span class="mat" class.stacked={not entry.family.twins.is_empty()}>
      <Drawing picture={Picture(entry.level())}/>
    </span>
    <span class="title">
      <button
        class="plain name"
        aria-current={is_selected}
        on.click={selection.pick(entry.draft())}
      >
        {entry.name()}
      </button>
      if entry.profile is some(profile) {
        <span class="difficulty">{difficulty_text(profile.difficulty)}</span>
      }
    </span>
    <span class="facts">
      {verdict(entry)}
      if entry.profile is some(profile) {
        " · {profile.good_openings.size.with_noun("opening", "openings")}"
      }
    </span>
    if role_of(entry, player.ticked) is some(role) { <RoleBadge role={role}/> }
    <span class="tags">
      if entry.profile is some(profile) {
        for trick in profile.required.list() { <span class="tag">{trick.label}</span> }
      }
    </span>
    <button
      class="plain gather"
      aria-label="Gather {entry.name()}"
      aria-pressed={@is_gathered}
      on.click={gathering.toggle(entry)}
    >
      <Icon name={if @is_gathered { icons.check } else { icons.plus }}/>
    </button>
  </li>
}
