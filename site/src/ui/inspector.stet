// Everything about the selected level.
import icons { Icon }
import widgets/tabs
import ../library { Entry }
import ../profile { Profile }
import ../roles { given_solution, role_of, unknown_tricks }
import ../trick_set { TrickSet }
import ./catalog
import ./evidence { Evidence, Twins }
import ./gathering
import ./missing { is_missing, missing_mark }
import ./playtest { Playtest }
import ./preview { Preview }
import ./role_badge { RoleBadge }
import ./selection
import ./stage { Stage }
import ./wording { difficulty_text, folds_text, unknown_text, verdict }

table Mode | label: Str {
  watching | "Solutions"
  playing  | "Fold it yourself"
}

var mode = Mode.watching

pub view Inspector() {
  if selection.entry is some(entry) {
    known = gathering.known_before(entry.level())
    <Heading entry={entry}/>
    <Teaching entry={entry} known={known}/>
    <tabs.Tabs
      id="mode"
      aria-label="Mode"
      items={Mode.all}
      selected={@mode}
      on.select={@mode = value}
    >
      view label(tab) { {tab.label} }
    </tabs.Tabs>
    <tabs.Panel id="mode" class="bench">
      match (@mode, entry.profile) {
        (:playing, _) => <Playtest key={entry.level()} entry={entry}/>
        (:watching, some(profile)) => {
          given = given_solution(profile, known)
          <Solutions key={(profile.level, given)} profile={profile} given={given}/>
        }
        (:watching, none) => <Unsolved entry={entry}/>
      }
    </tabs.Panel>
    if not entry.family.twins.is_empty() { <Twins twins={entry.family.twins}/> }
  } else {
    <p class="empty">"Pick a level to see how it's solved."</p>
  }
}

view Heading(entry: Entry) {
  live is_gathered = gathering.sequence.has(entry.level())
  live is_marked = is_missing(entry.level())

  // A new level is shown from its top, wherever the last was scrolled to.
  task reveal_top {
    restart on entry.level()

    Window.scroll_into_view("level-heading")
  }

  <header id="level-heading" class="heading">
    <hgroup>
      <h2>{entry.name()}</h2>
      <p class="verdict">
        {verdict(entry)}
        if entry.profile is some(profile) { " · difficulty {difficulty_text(profile.difficulty)}" }
      </p>
      if @is_marked { <p class="missing badge warning">{missing_mark}</p> }
    </hgroup>
    <div class="actions">
      <button class="small" on.click={selection.add_or_remove()}>
        if @is_gathered {
          "Remove from sequence"
        } else {
          <Icon name={icons.plus}/>"Add to sequence"
        }
      </button>
      if @is_gathered {
        <button
          class="small"
          disabled={entry.profile is none or catalog.is_solving}
          on.click={selection.swap()}
        >
          <Icon name={icons.repeat}/>"Swap for another"
        </button>
      }
    </div>
  </header>
}

view Teaching(entry: Entry, known: TrickSet) {
  profile = entry.profile else return
  role = role_of(entry, known) else return
  given = given_solution(profile, known)

  <div class="teaching">
    <p>
      <RoleBadge role={role}/>
      if gathering.sequence.has(entry.level()) { " at its place in your sequence" }
    </p>
    <p class="unknown">
      "Solution {given + 1} uses {unknown_text(unknown_tricks(profile, given, known).list())}."
    </p>
  </div>
}

view Unsolved(entry: Entry) {
  <Stage level={entry.level()} folds={[]} is_animated={false} next={none}/>
  <p class="note">
    "There's no way to match every pair in {folds_text(entry.limit)} or fewer, so there's nothing "
    "to preview. It may need more folds, or have no solution at all."
  </p>
}

view Solutions(profile: Profile, given: Size) {
  var index = given
  live count = profile.solutions.size

  fn show(position: Size) {
    @index = position
    Window.scroll_into_view("stage")
  }

  <Preview profile={profile} solution={profile.solutions[@index]}>
    <span class="pager">"Solution {@index + 1} of {@count}"</span>
    <button
      class="icon ghost small"
      aria-label="Previous solution"
      on.click={@index = (@index + @count - 1) % @count}
    >
      <Icon name={icons.chevron_left}/>
    </button>
    <button
      class="icon ghost small"
      aria-label="Next solution"
      on.click={@index = (@index + 1) % @count}
    >
      <Icon name={icons.chevron_right}/>
    </button>
  </Preview>
  <Evidence profile={profile} on.show={show(value)}/>
}
