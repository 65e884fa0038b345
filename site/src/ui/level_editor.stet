// The dialog where a designer types, pastes or opens her own levels.
import router
import extra/code_view
import widgets/dialog
import ../level { Draft }
import ../notation { Remark, find_warnings, read_drafts }
import ../picture { Picture }
import ./adding_files { FileStrip, file_queue }
import ./catalog { Sources }
import ./drawing { Drawing }
import ./wording { remark_text }

const example = "Crane\naa..\n.b.b"
const most_previews = 6
const discard_question = "Discard your changes?"

type Reading = understood(drafts: List<Draft>, warnings: List<Remark>) | mistaken(Remark)

fn reading_of(text: Str) -> Reading {
  drafts = read_drafts(text) catch mistake { return :mistaken(mistake) }
  :understood(drafts, find_warnings(text))
}

// Puts a blank line between the texts, and leaves out any that are empty.
fn joined(texts: [Text]) -> Text {
  texts.map(text => text.trim_end()).filter(text => not text.is_empty()).join("\n\n").trim()
}

// While a file is pending, the text isn't yet all that she asked for. So that no file is lost, she
// can't save it, and she can't leave without being asked.
table Progress   | can_save: Bool | asks_before_leaving: Bool {
  unchanged      | true           | false
  changed        | true           | true
  awaiting_files | false          | true
}

// Guards against a reload or Back while `is_on`. The editor's own ways out ask `may_leave`.
helper leaving_guard(is_on: Bool) {
  task guard_page {
    run while is_on

    await router.ask_before_leaving(discard_question)
  }

  pub fn may_leave() -> Bool {
    not is_on or await dialog.confirm(discard_question, accept: "Discard", decline: "Keep editing")
  }
}

// Asks first if another tab has saved since the editor opened.
fn may_save_over(opened: Sources) -> Bool {
  if catalog.sources == opened { return true }
  await dialog.confirm(
    "Replace the levels that another tab has saved?",
    detail: "To keep both, copy what you've added, cancel, and open “Your levels” again.",
    accept: "Replace",
    decline: "Keep editing",
    is_destructive: true,
  )
}

pub view LevelEditor(on.close) {
  var opened: Sources = catalog.sources
  var edited: Sources = catalog.sources
  live reading = reading_of(@edited.own_text)
  live files = file_queue(on.read: @edited.own_text = joined([@edited.own_text] + value))
  live progress: Progress = if @files.is_pending {
    :awaiting_files
  } else if @edited != @opened {
    :changed
  } else {
    :unchanged
  }

  live guard = leaving_guard(@progress.asks_before_leaving)

  action leave() {
    skip if running

    if await @guard.may_leave() {
      @files.discard()
      await on.close()
    }
  }

  action save() {
    skip if running

    if await may_save_over(@opened) {
      catalog.set_sources(@edited)
      await on.close()
    }
  }

  <dialog.AlertDialog class="editor" aria-label="Edit your levels" on.close={leave()}>
    <h2>"Your levels"</h2>
    <Format/>
    <code_view.CodeField aria-label="Levels as text" value={edit @edited.own_text} autofocus/>
    <Findings reading={@reading}/>
    <FileStrip files={@files}/>
    <label>
      <input type="checkbox" checked={edit @edited.includes_sample}/>"Include the sample batch"
    </label>
    <footer>
      <button on.click={leave()}>"Cancel"</button>
      <button
        class="primary"
        disabled={@reading is :mistaken(_) or not @progress.can_save}
        on.click={save()}
      >
        "Save and solve"
      </button>
    </footer>
  </dialog.AlertDialog>
}

view Format() {
  <div class="format">
    <p>
      "Write a name, and then up to 6 rows of up to 6 squares. A dot is blank paper, and the "
      "letters a to d are marks, which come in twos. Leave a blank line between levels."
    </p>
    <pre>{example}</pre>
  </div>
}

view Findings(reading: Reading) {
  <div class="findings" role="status">
    match reading {
      :mistaken(mistake) => <span class="danger">{remark_text(mistake)}</span>
      :understood(drafts, _) => {
        <span>{drafts.size.with_noun("level", "levels")}</span>
        for i, draft in drafts[max(0, drafts.size - most_previews)..] key i {
          <Drawing picture={Picture(draft.level)}/>
        }
      }
    }
  </div>
  if reading is :understood(_, warnings) and not warnings.is_empty() {
    <div class="warnings">
      <p class="warning" role="status">
        "{warnings.size.with_noun("line", "lines")} may not be read as you meant. You can still save."
      </p>
      <ul>
        for warning in warnings key warning.line_number {
          <li>{remark_text(warning)}</li>
        }
      </ul>
    </div>
  }
}
