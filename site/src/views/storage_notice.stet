// Says so when the logbook can't be saved, or couldn't be read.
import ../notebook

pub view StorageNotice() {
  if notebook.has_save_failed {
    <p class="alert danger" role="alert">
      "This browser couldn't save your last change. Download a backup before you close the page."
    </p>
  }
  if notebook.unreadable_text is some(text) {
    <div class="alert warning row" role="alert">
      "The saved logbook couldn't be read, so this is the example in its place."
      <button
        class="small"
        on.click={Files.download(Files.from_bytes("unreadable-logbook.json", "text/plain", text))}
      >
        "Download what was saved"
      </button>
    </div>
  }
}
