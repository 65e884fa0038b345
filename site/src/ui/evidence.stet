// The reasons behind a level's labels.
import ../families { Twin }
import ../picture { Picture }
import ../profile { Need, Profile }
import ../tricks { Trick }
import ./drawing { Drawing }

// Its buttons send `on.show` with the position of a solution that makes their point.
pub view Evidence(profile: Profile, on.show: Size) {
  <section>
    <h3>"Tricks in its {profile.solutions.size} shortest solutions"</h3>
    <ul class="tricks">
      for need in [Need.required, Need.optional] {
        for trick in Trick.all if profile.need(trick) == need {
          <TrickRow profile={profile} trick={trick} on.show={on.show(value)}/>
        }
      }
    </ul>
    if profile.possible.is_empty() { <p>"None of them uses a trick."</p> }
  </section>
  <section>
    <h3>"Good openings: {profile.good_openings.size} of {profile.opening_count}"</h3>
    <div class="openings">
      for fold in profile.good_openings key fold {
        example = profile.solutions.find_where(folds => folds.first() == fold)
          else panic("a good opening begins a solution")
        <button class="small" on.click={on.show(example)}>"{fold.edge.name} {fold.depth}"</button>
      }
    </div>
  </section>
}

view TrickRow(profile: Profile, trick: Trick, on.show: Size) {
  using = profile.tricks.map(used => used.has(trick))

  <li>
    <span class="tag" class.avoidable={profile.need(trick) != :required}>{trick.label}</span>
    if using.find(false) is some(counterexample) {
      <span class="usage">"Optional: in {using.count(it => it)} of {using.size}"</span>
      <button
        class="link"
        aria-label="See one without {trick.label}"
        on.click={on.show(counterexample)}
      >
        "See one without"
      </button>
    } else {
      <span class="usage">"Required: in every one"</span>
    }
    <p class="meaning">{trick.meaning}</p>
  </li>
}

pub view Twins(twins: List<Twin>) {
  <section>
    <h3>"Duplicates folded into this level"</h3>
    <ul class="twins">
      for i, twin in twins key i {
        <li>
          <span class="twin"><Drawing picture={Picture(twin.draft.level)}/></span>
          <span>"{twin.draft.name}, {twin.turn.label}"</span>
        </li>
      }
    </ul>
  </section>
}
