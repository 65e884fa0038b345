// The gathered sequence, drawn as a staircase of difficulty.
import icons { Icon }
import extra/sortable { Sortable }
import widgets/menus
import ../library { Entry }
import ../picture { Picture }
import ../solver { max_limit }
import ../tricks { Trick }
import ./browsing
import ./catalog
import ./download { download_sequence }
import ./drawing { Drawing }
import ./gathering
import ./missing { is_missing, missing_mark }
import ./player
import ./role_badge { RoleBadge }
import ./saved_sequence
import ./selection
import ./wording { difficulty_text }

pub view Tray() {
  entries = gathering.sequence.entries

  <section id="tray" class="tray" aria-label="Your sequence">
    <Summary count={entries.size}/>
    if entries.is_empty() {
      <p class="invitation">
        "Press + on a level to gather it here, in order of difficulty. Or let Suggest pick a "
        "rising run from the levels shown, or plan a lesson in one trick."
      </p>
    } else {
      <Sortable
        class="run"
        label="Sequence"
        flow={:across}
        items={entries}
        id={entry => entry.draft().level}
        name={entry => entry.draft().name}
        on.move={gathering.move(value.from.index, value.to.index)}
      >
        view row(entry) { <Stair entry={entry}/> }
      </Sortable>
    }
  </section>
}

view Summary(count: Int) {
  unsolved = gathering.sequence.entries.count(entry => entry.profile is none)
  too_soon = gathering.roles.count(role => role == :too_soon)

  <div class="about">
    <div class="title">
      <h2>"Your sequence"</h2>
      <span class="too-soon" role="status">
        if too_soon > 0 { <span class="badge warning">"{too_soon} too soon"</span> }
      </span>
    </div>
    <p class="trend" role="status">
      if saved_sequence.is_damaged {
        <span class="danger">"What was saved couldn't be read."</span>
      } else if not gathering.sequence.is_rising() {
        <span class="warning">"The difficulty dips. "</span>
        <button class="link" on.click={gathering.sort()}>"Sort it"</button>
      } else if count > 1 and unsolved > 0 {
        // Nobody knows how hard those are, so the order isn't vouched for.
        "{count} levels, with {unsolved} unsolved"
      } else if count > 1 {
        "{count} levels, from easiest to hardest"
      } else {
        "{count.with_noun("level", "levels")} so far"
      }
    </p>
    <Planner/>
    // Where the page scrolls, a press that adds stairs would push these buttons out of the window.
    <div class="actions" on.click={Window.scroll_into_view("tray")}>
      <button
        class="small"
        disabled={browsing.shown.all(entry => entry.profile is none)}
        on.click={gathering.suggest(browsing.shown)}
      >
        <Icon name={icons.trending_up}/>"Suggest"
      </button>
      <button class="small ghost" disabled={count == 0} on.click={download_sequence()}>
        "Download"
      </button>
      <button class="small ghost" disabled={count == 0} on.click={gathering.clear()}>
        "Clear"
      </button>
      <button
        class="small ghost"
        disabled={not saved_sequence.can_undo}
        on.click={saved_sequence.undo()}
      >
        "Undo"
      </button>
    </div>
  </div>
}

view Planner() {
  unknown = Trick.all.filter(trick => not player.ticked.has(trick))

  // Until the library is solved, it's too early to say that a trick can't be taught.
  <div class="planner">
    <menus.Menu
      class="small"
      popup_label="Trick to teach"
      disabled={catalog.is_solving or unknown.is_empty()}
    >
      view label() { <Icon name={icons.graduation_cap}/>"Plan a lesson" }
      for trick in unknown {
        <menus.MenuItem on.click={gathering.plan_lesson(browsing.shown_as_delivered, trick)}>
          "Teach {trick.label}"
        </menus.MenuItem>
      }
    </menus.Menu>
  </div>
}

view Stair(entry: Entry) {
  at = gathering.sequence.position_of(entry.level()) else return
  dips = gathering.sequence.dips_at(at)
  difficulty = entry.profile?.difficulty

  <div
    class="stair"
    class.dips={dips}
    style.--rise="{(difficulty else 0) / (max_limit + 1)}%"
    on.click={selection.pick(entry.draft())}
  >
    <span class="riser"><Drawing picture={Picture(entry.level())}/></span>
    <button class="plain label" aria-label="Show {entry.name()}">{entry.name()}</button>
    <span class="grade">
      {difficulty.map(difficulty_text) else "Unsolved"}
      if dips { " ↓" }
    </span>
    if gathering.roles[at] is some(role) { <RoleBadge role={role}/> }
    if is_missing(entry.level()) {
      <span class="missing badge warning">{missing_mark}</span>
    }
  </div>
  <button
    class="plain remove"
    aria-label="Take out {entry.name()}"
    on.click={gathering.remove(entry.level())}
  >
    <Icon name={icons.x}/>
  </button>
}
