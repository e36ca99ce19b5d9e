import icons { Icon }
import locale
import widgets/dialog
import widgets/tooltips
import ./entry
import ./notebook
import ./rules/details { Details }
import ./views/details_dialog { DetailsDialog }
import ./views/heading { Heading }
import ./views/screens { Screen, Screens }

var screen = Screen.measure

// The details that the dialog opened with, while it's open.
var asking: Details? = none

view Page() {
  <div class="page">
    <header class="top-bar">
      <span class="name">
        <Icon name={icons.waves}/>"River Flow" <span class="wide-only">"Measurement Sheet"</span>
      </span>
      if notebook.open is some((site, visit)) {
        <button on.click={@asking = Details.after(site, visit, locale.local_date(Clock.now()))}>
          <Icon name={icons.plus}/>"New visit"
        </button>
      }
    </header>
    <main>
      if notebook.open is some((site, visit)) {
        <Heading
          site={site}
          visit={visit}
          on.edit={@asking = Details.of(site, visit)}
          on.new_site={ask_for_site()}
        />
        <Screens
          site={site}
          visit={visit}
          selected={edit @screen}
          on.edit={@asking = Details.of(site, visit)}
        />
      }
    </main>
    if @asking is some(details) {
      <DetailsDialog initial={details} on.close={@asking = none} on.save={finish_asking()}/>
    }
    <dialog.ConfirmDialog/>
    <tooltips.Tooltips/>
  </div>
}

fn ask_for_site() {
  @asking = Details { purpose: :new_site, date: locale.local_date(Clock.now()) }
}

fn finish_asking() {
  if @asking?.purpose is not some(:change(_, _)) {
    @screen = :measure
    entry.focus(:tape)
  }

  @asking = none
}
