// The page's name, and the commands that apply to the whole visit or logbook.
import icons { Icon }
import widgets/menus
import ../commands
import ../notebook
import ../rules/rating { Rating }
import ./backup_dialog { BackupDialog }

pub view TopBar(on.new_site, on.new_visit) {
  <header class="top-bar">
    <span class="name">
      <Icon name={icons.waves}/>"River Flow" <span class="wide-only">"Measurement Sheet"</span>
    </span>
    <button
      class="ghost icon"
      aria-label="Undo"
      data-tip="Undo"
      disabled={not notebook.can_undo}
      on.click={notebook.undo()}
    >
      <Icon name={icons.undo_2}/>
    </button>
    <button
      class="ghost icon"
      aria-label="Redo"
      data-tip="Redo"
      disabled={not notebook.can_redo}
      on.click={notebook.redo()}
    >
      <Icon name={icons.redo_2}/>
    </button>
    if notebook.open is not none {
      <button class="ghost wide-only" on.click={on.new_site()}>
        <Icon name={icons.map_pin}/>"New site"
      </button>
      <button on.click={on.new_visit()}><Icon name={icons.plus}/>"New visit"</button>
    }
    <MoreMenu/>
  </header>
}

view MoreMenu() {
  var is_backing_up = false

  live has_visit = notebook.open is not none
  live has_rating = notebook.open is some((site, _)) and Rating.of(site).fit is :found(_)

  <menus.Menu class="ghost icon" aria-label="More">
    view label() { <Icon name={icons.ellipsis_vertical}/> }
    <menus.MenuItem disabled={not @has_visit} on.click={commands.download_sheet()}>
      <Icon name={icons.sheet}/>"Download this sheet as CSV"
    </menus.MenuItem>
    <menus.MenuItem disabled={not @has_rating} on.click={commands.download_rating_table()}>
      <Icon name={icons.chart_spline}/>"Download the rating table"
    </menus.MenuItem>
    <menus.MenuItem on.click={Window.print()}><Icon name={icons.printer}/>"Print"</menus.MenuItem>
    <menus.MenuItem on.click={@is_backing_up = true}>
      <Icon name={icons.archive}/>"Back up or restore"
    </menus.MenuItem>
    <hr/>
    <menus.MenuItem disabled={not @has_visit} on.click={commands.turn_tape_around()}>
      <Icon name={icons.arrow_left_right}/>"Renumber from the other bank"
    </menus.MenuItem>
    <menus.MenuItem disabled={not @has_visit} on.click={commands.delete_visit()}>
      <Icon name={icons.trash}/>"Delete this visit"
    </menus.MenuItem>
  </menus.Menu>
  if @is_backing_up { <BackupDialog on.close={@is_backing_up = false}/> }
}
