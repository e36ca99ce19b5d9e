import locale
import router
import site { Config, Offline }
import widgets/dialog
import widgets/shortcuts { Command }
import widgets/toasts
import widgets/tooltips
import ./commands
import ./entry
import ./notebook
import ./rules/details { Details }
import ./rules/logbook { Logbook }
import ./views/details_dialog { DetailsDialog }
import ./views/heading { Heading }
import ./views/screens { Screen, Screens }
import ./views/storage_notice { SaveWarning, UnreadableLogbook }
import ./views/top_bar { TopBar }

// A visit is only deleted once someone has said yes.
claim before Logbook.remove_visit(_, _) { dialog.confirm returned true }

// A riverbank often has no signal, so the page opens without one once it has been visited.
const config = Config { offline: Offline { files: ["icon.svg"] } }

type Shortcut = undo | redo

const keys = [
  Command { id: Shortcut.undo, label: "Undo", keys: "mod+z" },
  Command { id: Shortcut.redo, label: "Redo", keys: "mod+shift+z" },
]

var screen = Screen.measure

// The details that the dialog opened with, while it's open.
var asking: Details? = none

task guard_unsaved_work {
  run while notebook.has_save_failed or entry.is_any_unsaved

  await router.ask_before_leaving("Leave without saving?")
}

view Page() {
  var listener = shortcuts.Listener()

  <div
    class="page"
    on.keydown={match @listener.press(event, keys) {
      some(:undo) => notebook.undo()
      some(:redo) => notebook.redo()
      none => {}
    }}
  >
    <TopBar on.new_site={ask_for_site()} on.new_visit={ask_for_visit()}/>
    if notebook.has_save_failed { <SaveWarning/> }
    <main>
      if notebook.was_unreadable_at_opening {
        <UnreadableLogbook>
          "The saved logbook couldn't be read, so this is the example in its place."
        </UnreadableLogbook>
      }
      if notebook.open is some((site, visit)) {
        <Heading
          site={site}
          visit={visit}
          on.edit={@asking = Details.of(site, visit)}
          on.new_site={ask_for_site()}
        />
        <Screens
          site={site}
          visit={visit}
          selected={edit @screen}
          on.edit={@asking = Details.of(site, visit)}
        />
      } else {
        <EmptyLogbook/>
      }
    </main>
    if @asking is some(details) {
      <DetailsDialog initial={details} on.close={@asking = none} on.save={finish_asking()}/>
    }
    <dialog.ConfirmDialog/>
    <toasts.ToastList/>
    <tooltips.Tooltips/>
  </div>
}

view EmptyLogbook() {
  <div class="empty">
    <h1>"The logbook is empty"</h1>
    <p>"Name the place where you're measuring, and start a sheet for it."</p>
    <div class="row">
      <button class="primary" on.click={ask_for_site()}>"New site"</button>
      <button on.click={commands.load_example()}>"Load the example"</button>
    </div>
  </div>
}

fn ask_for_site() {
  @asking = Details { purpose: :new_site, date: locale.local_date(Clock.now()) }
}

fn ask_for_visit() {
  (site, visit) = notebook.open else return
  @asking = Details.after(site, visit, locale.local_date(Clock.now()))
}

fn finish_asking() {
  if @asking?.purpose is not some(:change(_, _, _)) {
    @screen = :measure
    entry.focus(:tape)
  }

  @asking = none
}
