// Lets the designer fold a level herself.
import icons { Icon }
import ../fold { Crease, Fold, legal_folds }
import ../library { Entry }
import ../motion { Motion }
import ../outlook { outlook }
import ../paper { Paper }
import ./stage { Stage }
import ./wording { fold_text, folds_text }

pub view Playtest(entry: Entry) {
  var folds = List<Fold>()
  var is_animated = false
  var aimed: Fold? = none
  live paper = Paper.folded(entry.level(), @folds)
  live is_solved = outlook(entry, @folds) == :solved

  fn make(fold: Fold) {
    @folds.push(fold)
    @is_animated = true
    @aimed = none
  }

  fn unfold_to(count: Size) {
    @folds.truncate(count)
    @is_animated = false
    @aimed = none
  }

  <Stage level={entry.level()} folds={@folds} is_animated={@is_animated} next={@aimed}>
    for fold in legal_folds(@paper.width, @paper.height) if not @is_solved key fold {
      <button
        class="plain handle {fold.edge.name}"
        aria-label={fold_text(fold)}
        style.--hinge={Motion(Crease { fold, width: @paper.width, height: @paper.height }).hinge}
        on.pointerenter={@aimed = fold}
        on.pointerleave={@aimed = none}
        on.focus={@aimed = fold}
        on.blur={@aimed = none}
        on.click={make(fold)}
      >
        <Icon name={icons.redo}/>
      </button>
    }
  </Stage>
  <div class="controls">
    <button disabled={@folds.is_empty()} on.click={unfold_to(@folds.size - 1)}>
      <Icon name={icons.undo_2}/>"Unfold"
    </button>
    <button class="ghost" disabled={@folds.is_empty()} on.click={unfold_to(0)}>"Start over"</button>
  </div>
  <p class="advice" class.success={@is_solved} role="status">{advice(entry, @folds)}</p>
}

fn advice(entry: Entry, folds: [Fold]) -> Text {
  match outlook(entry, folds) {
    :untouched => "Press an arrow to fold the paper along that line."
    :on_course(folds_left) => "On course, with {folds_text(folds_left)} to go."
    :astray if entry.profile is none =>
      "This can't be solved within the limit, but you may go past it."
    :astray => "No shortest solution begins this way."
    :spoiled => "Some marks can no longer meet. Unfold, and try another way."
    :solved if entry.profile is some(profile) and profile.fold_count() < folds.size => {
      "Solved in {folds_text(folds.size)}. It can be done in {profile.fold_count()}."
    }
    :solved => "Solved in {folds_text(folds.size)}!"
  }
}
