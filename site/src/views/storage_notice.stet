// Says so when the logbook can't be saved, or couldn't be read.
import browser
import ../notebook

// It sticks to the top of the screen, since the form may be a long way down the page.
pub view SaveWarning() {
  // A phone's keyboard can push the top of the window off the screen.
  var screen_top = 0.0

  fn keep_in_sight(warning: HTMLElement) {
    ResizeObserver(_ => make_room(warning.offset_height)).observe(warning)
    screen = window.visual_viewport else return
    @screen_top = screen.offset_top
    screen.on_scroll(_ => @screen_top = screen.offset_top)
  }

  <div class="unsaved" style.top="{@screen_top}px" on.mount={keep_in_sight(element)}>
    <p class="alert danger" role="alert">
      "This browser couldn't save your last change. Download a backup before you close the page."
    </p>
  </div>
}

// The styles keep this much of the screen for the warning, so that it covers no control in use.
fn make_room(height: Int) {
  document.document_element.style.set_property("--warning-height", "{height}px")
  if document.active_element is some(control) { control.scroll_into_view(block: :nearest) }
}

pub view UnreadableLogbook(children: view()) {
  var text = notebook.unreadable_text()

  if @text is some(saved) {
    <div class="alert warning row" role="alert">
      children()
      <button
        class="small"
        on.click={Files.download(Files.from_bytes("unreadable-logbook.json", "text/plain", saved))}
      >
        "Download what was saved"
      </button>
    </div>
  }
}
