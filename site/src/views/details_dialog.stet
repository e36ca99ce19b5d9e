// Asks for a site's and a visit's details.
import router
import widgets/dialog
import ../notebook
import ../rules/details { Details, Model }
import ../rules/logbook { Role }

pub view DetailsDialog(initial: Details, on.close, on.save) {
  var details = copy initial
  var mistake: Text? = none

  live title = match initial.purpose {
    :new_site => Text("New site")
    :new_visit(_) => "New visit to {initial.site_name}"
    :change(_, _, _) => "Site and visit"
  }

  task guard_unsaved_details {
    run while @details != initial

    await router.ask_before_leaving("Leave without saving?")
  }

  fn save() {
    typed = copy @details
    notebook.change(book => typed.save_in(edit book)) catch e {
      @mistake = e.message
      return
    }

    on.save()
  }

  <dialog.AlertDialog aria-label={@title} on.close={on.close()}>
    <form on.submit={save()} on.input={@mistake = none}>
      <h2>{@title}</h2>
      if initial.purpose is not :new_visit(_) { <SiteFields details={edit @details}/> }
      <div class="pair">
        <label>"Date" <input type="date" value={edit @details.date}/></label>
        <label>
          "Water level, m"
          <input
            autofocus={initial.purpose is :new_visit(_)}
            placeholder="Optional"
            value={edit @details.level}
          />
        </label>
        <small>"The level on the staff gauge is needed to compare this visit with others."</small>
      </div>
      <Equipment details={edit @details}/>
      <RoleChoice role={edit @details.role}/>
      <label>"Note" <textarea value={edit @details.note}></textarea></label>
      if @mistake is some(message) { <p class="danger" role="alert">{message}</p> }
      <footer>
        <button type="button" on.click={on.close()}>"Cancel"</button>
        <button class="primary">
          if initial.purpose is :change(_, _, _) { "Save details" } else { "Start measuring" }
        </button>
      </footer>
    </form>
  </dialog.AlertDialog>
}

view SiteFields(edit details: Details) {
  <div class="pair">
    <label>"Site name" <input maxlength="80" value={edit @details.site_name}/></label>
    <label>
      "Marker to marker, m"
      <input inputmode="decimal" placeholder="Optional" value={edit @details.span}/>
    </label>
    <small>
      "The distance between the banks' markers lines up tapes that start on opposite banks."
    </small>
  </div>
}

view RoleChoice(edit role: Role) {
  <div class="pair">
    <label class="whole">
      "Use in the rating"
      <select value={edit @role}>
        for choice in Role.all { <option value={choice.name}>{choice.label}</option> }
      </select>
    </label>
    <small>"Leave a visit out for ice or weed, and start a new rating after a flood."</small>
  </div>
}

view Equipment(edit details: Details) {
  <div class="pair">
    <label>
      "Tape's zero is on the"
      <select value={edit @details.tape_from}>
        <option value="left">"Left bank"</option>
        <option value="right">"Right bank"</option>
      </select>
    </label>
    <label>
      "Current meter"
      <select value={edit @details.model}>
        for model in Model.all { <option value={model.name}>{model.label}</option> }
      </select>
    </label>
    <small>"Left and right are as you look downstream."</small>
  </div>
  if @details.model == :other {
    <div class="pair">
      <label>"Pitch, m a turn" <input inputmode="decimal" value={edit @details.pitch}/></label>
      <label>"Offset, m/s" <input inputmode="decimal" value={edit @details.offset}/></label>
      <small>"From the meter's calibration: speed = pitch × turns a second + offset."</small>
    </div>
  }
}
