// Says which visit is open, and lets the technician go to another.
import icons { Icon }
import locale
import widgets/menus
import ../notebook
import ../rules/details { model_of }
import ../rules/logbook { Site, Visit }
import ../rules/wording { flow_text }

pub view Heading(site: Site, visit: Visit, on.edit, on.new_site) {
  <div class="heading">
    <h1><SiteMenu site={site} on.new_site={on.new_site()}/></h1>
    <div class="facts">
      <VisitMenu site={site} visit={visit}/>
      <span class="fact">{level_text(visit)}</span>
      <span class="fact">{meter_text(visit)}</span>
      <span class="fact">"Tape from the {visit.tape_from.name} bank"</span>
      <button class="link" on.click={on.edit()}>"Edit details"</button>
    </div>
    if visit.note != "" { <p class="note">{visit.note}</p> }
  </div>
}

view SiteMenu(site: Site, on.new_site) {
  <menus.Menu id="sites" class="ghost site" popup_label="Sites">
    view label() {
      <span>{site.name}</span> <Icon name={icons.chevron_down}/>
    }
    for other in notebook.book.sites key other.id {
      <menus.RadioItem checked={other.id == site.id} on.click={notebook.open_site(other)}>
        {other.name}
      </menus.RadioItem>
    }
    <hr/>
    <menus.MenuItem on.click={on.new_site()}><Icon name={icons.plus}/>"Add a site"</menus.MenuItem>
  </menus.Menu>
}

view VisitMenu(site: Site, visit: Visit) {
  <menus.Menu id="visits" class="small" popup_label="Visits">
    view label() {
      <Icon name={icons.calendar}/>{locale.date(visit.date)}<Icon name={icons.chevron_down}/>
    }
    for other in site.newest_first() key other.id {
      <menus.RadioItem checked={other.id == visit.id} on.click={notebook.open_visit(other.id)}>
        <span class="date">{locale.date(other.date)}</span>
        <span class="muted">
          {other.flow().map(flow => "{flow_text(flow)} m³/s") else "unfinished"}
        </span>
      </menus.RadioItem>
    }
  </menus.Menu>
}

fn level_text(visit: Visit) -> Text {
  visit.level.map(level => "Water level {level} m") else "No water level"
}

fn meter_text(visit: Visit) -> Text {
  model = model_of(visit.meter)
  if model == :other {
    "Meter {visit.meter.pitch} n + {visit.meter.offset}"
  } else {
    "{model.label} meter"
  }
}
