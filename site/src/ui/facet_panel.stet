// The facets, each with a count of the levels that it would show.
import ../facets { Choice, many_openings }
import ../level { max_pairs }
import ../profile { Need }
import ../roles { all_roles }
import ../tricks { Trick }
import ./browsing
import ./catalog
import ./player
import ./wording { choice_text, role_text }

pub view FacetPanel() {
  lengths = List.filled_by(catalog.library.limit, i => Choice.folds(i + 1))

  <div class="facets">
    <KnownTricks/>
    <RoleFacet/>
    <TrickFacets/>
    <Histogram title="Shortest solution" hint="in folds" choices={lengths + [Choice.unsolved]}/>
    <Histogram
      title="Good openings"
      hint="start a shortest solution"
      choices={List.filled_by(many_openings, i => Choice.openings(i + 1))}
    />
    <Histogram
      title="Pairs of marks"
      choices={List.filled_by(max_pairs, i => Choice.pairs(i + 1))}
    />
  </div>
}

view KnownTricks() {
  <section>
    <h2 id="known-title">"What the player knows"</h2>
    if player.is_damaged {
      <p class="hint danger" role="alert">"The saved ticks couldn't be read."</p>
    }
    <div class="known" role="group" aria-labelledby="known-title">
      for trick in Trick.all {
        <label>
          <input
            type="checkbox"
            aria-label="Knows {trick.label}"
            checked={player.ticked.has(trick)}
            on.change={player.set_known(trick, checked)}
          />
          {trick.label}
        </label>
      }
    </div>
  </section>
}

view RoleFacet() {
  <section>
    <h2>"Role" <small class="hint">" for a player who knows just those"</small></h2>
    <div class="roles">
      for role in all_roles key role {
        <Toggle class="option" choice={:role(role)} count={browsing.count(:role(role))}>
          {role_text(role)}
        </Toggle>
      }
    </div>
  </section>
}

view TrickFacets() {
  <section>
    <h2>"Tricks in the solutions"</h2>
    <p class="hint">"A trick is required only if every shortest solution uses it."</p>
    <div class="matrix">
      <span></span>
      for need in Need.all { <span class="heading">{need.label}</span> }
      for trick in Trick.all {
        <span class="trick" tabindex="0" data-tip={trick.meaning}>{trick.label}</span>
        for need in Need.all {
          choice = Choice.need(trick, need)
          count = browsing.count(choice)
          <Toggle class="cell {need.name}" choice={choice} count={count}/>
        }
      }
    </div>
  </section>
}

view Histogram(title: Str, choices: List<Choice>, hint: Str = "") {
  counts = choices.map(choice => browsing.count(choice))
  tallest = max(1, counts.max() else 0)

  <section>
    <h2>{title} <small class="hint">" {hint}"</small></h2>
    <div class="histogram">
      for i, choice in choices key choice {
        <Toggle class="column" choice={choice} count={counts[i]}>
          <span class="bar" style.height="{(36 * counts[i]).ceil_div(tallest)}px"></span>
          <span class="tick">{tick(choice)}</span>
        </Toggle>
      }
    </div>
  </section>
}

view Toggle(choice: Choice, count: Int, children: view(), ...button) {
  is_chosen = browsing.filter.chosen.has(choice)

  <button
    class="plain"
    aria-label={choice_text(choice, catalog.library.limit)}
    aria-description={count.with_noun("level", "levels")}
    aria-pressed={is_chosen}
    disabled={count == 0 and not is_chosen}
    on.click={browsing.toggle(choice)}
    ...
  >
    <span class="count">"{count}"</span>
    children()
  </button>
}

fn tick(choice: Choice) -> Text {
  match choice {
    :openings(count) if count == many_openings => "{count}+"
    :folds(count) | :openings(count) | :pairs(count) => "{count}"
    :unsolved => "Unsolved"
    :need(_, need) => need.label
    :role(role) => role_text(role)
  }
}
