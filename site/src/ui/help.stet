// The keyboard's commands, and the dialog that explains the page.
import widgets/dialog
import widgets/shortcuts { Command }
import ../tricks { Trick }
import ./role_badge { RoleBadge }

pub type Shortcut = next_level | previous_level | gather | help

pub const commands: List<Command<Shortcut>> = [
  Command { id: :next_level, label: "Next level", keys: "j" },
  Command { id: :previous_level, label: "Previous level", keys: "k" },
  Command { id: :gather, label: "Add to the sequence, or remove", keys: "a" },
  Command { id: :help, label: "Show this help", keys: "?" },
]

pub view Help(on.close) {
  <dialog.Dialog class="help" aria-label="Help" on.close={on.close()}>
    <h2 tabindex="-1" autofocus>"The puzzle"</h2>
    <p>
      "Fold the sheet along its lines until every pair of matching marks has met. A fold lifts all "
      "the layers on one side of a line, and lays them over the other side. The ink soaks through, "
      "so a mark is on both faces of the paper. Two marks "<b>"meet"</b>" when they're pressed "
      "together with no paper between them."
    </p>
    <p>
      "In the drawings, the back of the paper is tan, and a mark that's under other paper is faint."
    </p>
    <h2>"The labels"</h2>
    <dl class="terms">
      <dt>"Good opening"</dt>
      <dd>
        "A first fold that begins a shortest solution. The two ways to fold a line count apart."
      </dd>
      <dt>"Difficulty"</dt>
      <dd>
        "3.75 means that it takes 3 folds, and that 75% of the first folds aren't good openings."
      </dd>
      <dt>"Unsolved"</dt>
      <dd>"It has no solution within the fold limit, though it may have a longer one."</dd>
      for trick in Trick.all {
        <dt><span class="tag">{trick.label}</span></dt>
        <dd>{trick.meaning}</dd>
      }
    </dl>
    <Teaching/>
    <Swapping/>
    <h2>"Keys"</h2>
    <shortcuts.Sheet commands={commands}/>
    <footer><button on.click={on.close()}>"Close"</button></footer>
  </dialog.Dialog>
}

view Teaching() {
  <h2>"Roles"</h2>
  <p>
    "Above the filters, tick the tricks that the player knows. Each solved level then has one role."
  </p>
  <dl class="terms">
    <dt><RoleBadge role={:practice}/></dt>
    <dd>"One of its shortest solutions uses no unknown trick."</dd>
    <dt><RoleBadge role={:teaches(:tuck)}/></dt>
    <dd>
      "Tuck is unknown, the level requires it, and one of its shortest solutions uses no other "
      "unknown trick. Likewise for each trick."
    </dd>
    <dt><RoleBadge role={:too_soon}/></dt>
    <dd>"Neither of those, even if it requires nothing."</dd>
  </dl>
  <p>
    "Tiles go by the ticks alone. In your sequence, the player also knows what earlier levels "
    "teach, and a level that's too soon or unsolved teaches nothing. The preview opens on the first "
    "shortest solution with the fewest unknown tricks, and the download writes that one."
  </p>
  <h2>"Planning a lesson"</h2>
  <p>
    "Press “Plan a lesson” and choose an unknown trick. The page replaces your sequence, using only "
    "the levels shown, and Undo brings it back."
  </p>
  <ol>
    <li>
      "First come the fewest lessons that lead to your trick. Each teaches one trick, and none is "
      "easier than the one before. They're the easiest that will do, chosen from the last backward."
    </li>
    <li>
      "Then comes practice that requires your trick, and is no easier than its lesson: the easiest "
      "level for each number of folds, while there's room."
    </li>
  </ol>
  <p>
    "A filter can hide a lesson that the plan needs. Suggest, Sort it and + go by difficulty alone."
  </p>
}

view Swapping() {
  <h2>"Swapping a level"</h2>
  <p>
    "Open a gathered level and press “Swap for another” to put a stand-in at its place. That's one "
    "of the levels shown that isn't gathered yet, takes as many folds, requires exactly the same "
    "tricks, and has the same role there. So every place keeps its role, though the difficulty may "
    "dip. Undo takes back one swap at a time."
  </p>
  <p>
    "Press again to look through the stand-ins. They come by difficulty and then as delivered, and "
    "go round from the last to the first. A level that's not in the library counts as delivered "
    "last. A filter or a search can hide a stand-in, and an unsolved level can't be swapped."
  </p>
}
