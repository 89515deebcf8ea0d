// The dialog that adds a radiator to the survey, or changes one.
import widgets/dialog
import ../desk
import ../radiator { Floor, Kind, Radiator }
import ../survey { Problem }
import ../valve { Quarters, Travel, Valve, turns }
import ./gauges { Notches }

table explain(problem: Problem) -> Text {
  :no_name   => "Give the radiator a name, such as its room."
  :long_name => "Keep the name to {survey.longest_name} letters."
  :same_name => "Another radiator has that name."
}

// `id` is none for a new radiator, and then `first` only says what the fields start as.
pub view RadiatorForm(id: Int?, first: Radiator, on.close) {
  var name = first.name
  var floor = first.floor
  var kind = first.kind
  var travel: Travel = first.valve.travel
  var open: Quarters = first.valve.open
  var problem: Problem? = none

  // Another tab may change the list while the form is open.
  var listed_at_first = desk.listed.items

  live valve = Valve { travel: @travel, open: @open }

  // A valve that was fully open stays so, and no setting is left beyond the end of the travel.
  fn set_travel(chosen: Travel) {
    (@travel, @open) = (chosen, if @open == @travel { chosen } else { min(@open, chosen) })
  }

  fn save() {
    radiator = Radiator { name: @name, floor: @floor, kind: @kind, valve: @valve }
    desk.put_radiator(id, radiator, @listed_at_first) catch found {
      @problem = found
      return
    }

    on.close()
  }

  title = if id is none { "Add a radiator" } else { "Change a radiator" }

  <dialog.AlertDialog aria-label={title} on.close={on.close()}>
    <h2>{title}</h2>
    <form on.submit={save()}>
      <label>
        "Name" <input autofocus autocomplete="off" value={edit @name} on.input={@problem = none}/>
      </label>
      if @problem is some(shown) { <p class="alert danger" role="alert">{explain(shown)}</p> }
      <div class="pair">
        <label>
          "Floor"
          <select value={edit @floor}>
            for choice in Floor.all { <option value={choice.name}>{choice.label}</option> }
          </select>
        </label>
        <label>
          "Size"
          <select value={edit @kind}>
            for choice in Kind.all {
              <option value={choice.name}>"{choice.label}, {choice.watts.with_commas()} W"</option>
            }
          </select>
        </label>
      </div>
      <div class="pair">
        <label>
          "Lockshield's travel"
          <select value={@travel} on.change={set_travel(value)}>
            for quarters in 4..=40 { <option value="{quarters}">{turns(quarters)}</option> }
          </select>
        </label>
        <label>
          "Its setting now"
          <select value={edit @open}>
            for quarters in 0..=@travel {
              <option value="{quarters}">
                {Valve { travel: @travel, open: quarters }.setting()}
              </option>
            }
          </select>
        </label>
      </div>
      <Notches valve={@valve}/>
      <small class="muted">
        "The lockshield is the valve under a plain cap. With the pump off, count the turns to shut it, and then the turns to open it fully. Put it back as it was, or leave it fully open."
      </small>
      <footer>
        <button type="button" on.click={on.close()}>"Cancel"</button>
        <button class="primary">"Save radiator"</button>
      </footer>
    </form>
  </dialog.AlertDialog>
}
