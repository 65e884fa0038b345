// Reads the files that she chooses or drops in the editor.
//
// No file is lost. From the moment that it's chosen, each is pending until it has been passed to
// `on.read` or named as left out, and only `discard` ends that any other way.
import uploads

pub helper file_queue(on.read: List<Text>) {
  pub var left_out = List<Text>()
  pub live is_pending = read_in_turn.running

  pub fn enqueue(files: List<File>) {
    // While earlier files are pending, she may not have seen which of them were left out.
    if not @is_pending { @left_out = [] }
    read_in_turn(files)
  }

  pub fn discard() { read_in_turn.stop() }

  action read_in_turn(files: List<File>) {
    queue if running

    var texts = List<Text>(), unreadable = List<Text>()
    for file in files {
      if await Files.read_text(file) is some(text) {
        texts.push(text)
      } else {
        unreadable.push(Files.name(file))
      }
    }

    // Each change to the text has all of it read and drawn again, so the files go in together.
    if not texts.is_empty() { on.read(texts) }
    @left_out.append(unreadable)
  }
}

pub view FileStrip(files: file_queue) {
  <uploads.DropZone on.files={files.enqueue(value)}>
    <uploads.FileButton accept=".txt,text/plain" on.files={files.enqueue(value)}>
      "Add from a file"
    </uploads.FileButton>
    if not files.is_pending { <span class="muted">" or drop one here"</span> }
    // A screen reader only announces this if it was there before its words were.
    <strong role="status">
      if files.is_pending { " Adding files…" }
    </strong>
  </uploads.DropZone>
  if not files.left_out.is_empty() {
    <p class="danger" role="alert">
      "Only text that's saved as UTF-8 can be added. Left out: {files.left_out.join(", ")}"
    </p>
  }
}
