// Saves the logbook to a file, and takes visits from such a file.
import icons { Icon }
import json
import locale
import uploads
import widgets/dialog
import widgets/toasts
import ../notebook
import ../rules/logbook { Logbook, read_logbook }
import ../rules/restoring { merge }
import ./storage_notice { UnreadableLogbook }

pub view BackupDialog(on.close) {
  var problem: Text? = none

  action restore(file: File) {
    queue if running

    backup = read_logbook(await Files.read_text(file) else "") else Logbook()
    if backup.sites.is_empty() {
      @problem = "{Files.name(file)} isn't a backup with any visits in it."
      return
    }

    before = notebook.book.visit_count()
    notebook.change(book => merge(edit book, backup))
    added = notebook.book.visit_count() - before
    toasts.show(
      if added == 0 {
        "All of those visits are already here."
      } else {
        "Added {added.with_noun("visit", "visits")}."
      }
    )
    await on.close()
  }

  <dialog.Dialog aria-label="Backups" on.close={on.close()}>
    <uploads.DropZone class="stack" on.files={for file in value { restore(file) }}>
      <h2>"Backups"</h2>
      <p>
        "Your logbook is kept only in this browser. A backup keeps it safe, and carries it to another device."
      </p>
      <p>"Restoring adds the visits that aren't here, and never replaces one."</p>
      <UnreadableLogbook>"A logbook that was saved here couldn't be read."</UnreadableLogbook>
      if @problem is some(message) { <p class="danger" role="alert">{message}</p> }
      <div class="row">
        <button class="primary" on.click={download()}>
          <Icon name={icons.download}/>"Download a backup"
        </button>
        <uploads.FileButton
          accept=".json"
          multiple={false}
          on.files={for file in value { restore(file) }}
        >
          <Icon name={icons.upload}/>"Restore"
        </uploads.FileButton>
        <button class="ghost end" on.click={on.close()}>"Close"</button>
      </div>
    </uploads.DropZone>
  </dialog.Dialog>
}

fn download() {
  day = locale.local_date(Clock.now()).map(today => "-{today}") else ""
  text = json.encode(notebook.book)
  Files.download(Files.from_bytes("river-logbook{day}.json", "application/json", text))
}
