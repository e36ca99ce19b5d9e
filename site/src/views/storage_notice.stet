// Says so when the logbook can't be saved, or couldn't be read.
import ../notebook

pub view StorageNotice() {
  if notebook.has_save_failed {
    <p class="alert danger" role="alert">
      "This browser couldn't save your last change. Download a backup before you close the page."
    </p>
  }
  if notebook.was_unreadable_at_opening {
    <UnreadableLogbook>
      "The saved logbook couldn't be read, so this is the example in its place."
    </UnreadableLogbook>
  }
}

pub view UnreadableLogbook(children: view()) {
  var text = notebook.unreadable_text()

  if @text is some(saved) {
    <div class="alert warning row" role="alert">
      children()
      <button
        class="small"
        on.click={Files.download(Files.from_bytes("unreadable-logbook.json", "text/plain", saved))}
      >
        "Download what was saved"
      </button>
    </div>
  }
}
