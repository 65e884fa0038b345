// The levels, as a grid of tiles.
import ../library { Entry }
import ../picture { Picture }
import ../tricks { Trick }
import ./catalog
import ./drawing { Drawing }
import ./wording { difficulty_text, verdict }

pub view Gallery() {
  <section class="gallery" aria-label="Levels">
    <ul class="tiles">
      for entry in catalog.library.entries key entry.level() { <Tile entry={entry}/> }
    </ul>
  </section>
}

view Tile(entry: Entry) {
  <li class="tile" class.unsolved={entry.profile is none}>
    <span class="mat" class.stacked={not entry.family.twins.is_empty()}>
      <Drawing picture={Picture.flat(entry.level())}/>
    </span>
    <span class="title">
      <b class="name">{entry.name()}</b>
      if entry.profile is some(profile) {
        <span class="difficulty">{difficulty_text(profile.difficulty())}</span>
      }
    </span>
    <span class="facts">
      {verdict(entry)}
      if entry.profile is some(profile) {
        " · {profile.good_openings.size.with_noun("opening", "openings")}"
      }
    </span>
    <span class="tags">
      for trick in Trick.all if entry.profile?.need(trick) == :required {
        <span class="tag">{trick.label}</span>
      }
    </span>
  </li>
}
