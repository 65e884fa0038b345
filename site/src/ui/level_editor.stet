// The dialog where a designer types, pastes or opens her own levels.
import router
import uploads
import extra/code_view
import widgets/dialog
import ../level { Draft }
import ../notation { Remark, find_warnings, read_drafts }
import ../picture { Picture }
import ./catalog { Sources }
import ./drawing { Drawing }
import ./wording { remark_text }

const example = "Crane\naa..\n.b.b"
const most_previews = 6

type Reading = understood(drafts: List<Draft>, warnings: List<Remark>) | mistaken(Remark)

fn reading_of(text: Str) -> Reading {
  drafts = read_drafts(text) catch mistake { return :mistaken(mistake) }
  :understood(drafts, find_warnings(text))
}

// Puts a blank line between the texts, and leaves out any that are empty.
fn joined(texts: [Text]) -> Text {
  texts.map(text => text.trim_end()).filter(text => not text.is_empty()).join("\n\n").trim()
}

fn may_replace() -> Bool {
  await dialog.confirm(
    "Replace the levels that another tab has saved?",
    detail: "To keep both, copy what you've added, cancel, and open “Your levels” again.",
    accept: "Replace",
    decline: "Keep editing",
    is_destructive: true,
  )
}

pub view LevelEditor(on.close) {
  // What was saved when the editor opened. Another tab may save something else meanwhile.
  var opened: Sources = catalog.sources
  var edited: Sources = catalog.sources
  var unreadable_files = List<Text>()
  live reading = reading_of(@edited.own_text)
  live has_changes = @edited != @opened or add_files.running

  task guard_changes {
    run while @has_changes

    await router.ask_before_leaving("Discard your changes?")
  }

  fn open_files(files: List<File>) {
    // While earlier files are being added, she may not have seen which of them were left out.
    if not add_files.running { @unreadable_files = [] }
    add_files(files)
  }

  action add_files(files: List<File>) {
    queue if running

    var texts = List<Text>(), left_out = List<Text>()
    for file in files {
      if await Files.read_text(file) is some(text) {
        texts.push(text)
      } else {
        left_out.push(Files.name(file))
      }
    }

    // Each change to the text has all of it read and drawn again, so the files go in together.
    if not texts.is_empty() { @edited.own_text = joined([@edited.own_text] + texts) }
    @unreadable_files.append(left_out)
  }

  action leave() {
    skip if running

    if not @has_changes
        or await dialog.confirm(
          "Discard your changes?",
          accept: "Discard",
          decline: "Keep editing",
        ) {
      add_files.stop()
      await on.close()
    }
  }

  action save() {
    skip if running

    if catalog.sources == @opened or await may_replace() {
      catalog.set_sources(@edited)
      await on.close()
    }
  }

  <dialog.AlertDialog class="editor" aria-label="Edit your levels" on.close={leave()}>
    <h2>"Your levels"</h2>
    <div class="format">
      <p>
        "Write a name, and then up to 6 rows of up to 6 squares. A dot is blank paper, and the "
        "letters a to d are marks, which come in twos. Leave a blank line between levels."
      </p>
      <pre>{example}</pre>
    </div>
    <code_view.CodeField aria-label="Levels as text" value={edit @edited.own_text} autofocus/>
    <Findings reading={@reading}/>
    <uploads.DropZone on.files={open_files(value)}>
      <uploads.FileButton accept=".txt,text/plain" on.files={open_files(value)}>
        "Add from a file"
      </uploads.FileButton>
      if not add_files.running { <span class="muted">" or drop one here"</span> }
      <strong role="status">
        if add_files.running { " Adding files…" }
      </strong>
    </uploads.DropZone>
    if not @unreadable_files.is_empty() {
      <p class="danger" role="alert">
        "Only text that's saved as UTF-8 can be added. Left out: {@unreadable_files.join(", ")}"
      </p>
    }
    <label>
      <input type="checkbox" checked={edit @edited.includes_sample}/>"Include the sample batch"
    </label>
    <footer>
      <button on.click={leave()}>"Cancel"</button>
      <button
        class="primary"
        disabled={@reading is :mistaken(_) or add_files.running}
        on.click={save()}
      >
        "Save and solve"
      </button>
    </footer>
  </dialog.AlertDialog>
}

view Findings(reading: Reading) {
  <div class="findings" role="status">
    match reading {
      :mistaken(mistake) => <span class="danger">{remark_text(mistake)}</span>
      :understood(drafts, _) => {
        <span>{drafts.size.with_noun("level", "levels")}</span>
        for i, draft in drafts[max(0, drafts.size - most_previews)..] key i {
          <Drawing picture={Picture(draft.level)}/>
        }
      }
    }
  </div>
  if reading is :understood(_, warnings) and not warnings.is_empty() {
    <div class="warnings">
      <p class="warning" role="status">
        "{warnings.size.with_noun("line", "lines")} may not be read as you meant. You can still save."
      </p>
      <ul>
        for warning in warnings key warning.line_number {
          <li>{remark_text(warning)}</li>
        }
      </ul>
    </div>
  }
}
