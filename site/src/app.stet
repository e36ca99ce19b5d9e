import widgets/dialog
import widgets/tooltips
import ./notebook
import ./views/measurement { Measurement }

view Page() {
  <main>
    if notebook.open is some((site, visit)) {
      <h1>{site.name}</h1>
      <Measurement visit={visit}/>
    }
    <dialog.ConfirmDialog/>
    <tooltips.Tooltips/>
  </main>
}
