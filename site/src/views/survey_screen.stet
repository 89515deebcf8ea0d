// The screen on which a fitter lists a real house's radiators.
import icons { Icon }
import extra/sortable
import widgets/dialog
import ../desk
import ../job { Refusal }
import ../overview { Line }
import ../radiator { Floor, Radiator }
import ../survey { Item, Survey }
import ../valve { Valve }
import ./house { House }
import ./heading { Heading }
import ./radiator_form { RadiatorForm }

pub view SurveyScreen(listed: Survey) {
  // The radiator that's in the dialog, and its id if it's already in the list.
  var editing: (Int?, Radiator)? = none
  var refusal: Refusal? = none

  // A complaint about the list goes as soon as the list changes.
  task forget_refusal {
    restart on listed

    @refusal = none
  }

  live radiators = listed.radiators()
  live floors = Floor.all.map(floor => listed.on(floor))
  live board = sortable.board(
    @floors,
    item => item.id,
    item => item.radiator.name,
    on.move: desk.move_radiator(value.id, Floor.all[value.to.list], value.before),
  )

  // The valves in a house tend to match, so a new one starts with the travel of the last.
  fn add_on(floor: Floor) {
    travel = listed.items.last()?.radiator.valve.travel else 12
    @editing =
      (none, Radiator { name: "", floor, kind: :medium, valve: Valve { travel, open: travel } })
  }

  fn begin() {
    desk.begin_job() catch found {
      @refusal = found
      return
    }

    Window.focus("step-title")
  }

  action ask_to_remove(item: Item) {
    skip if running

    shown = listed.items
    if await dialog.confirm(
      "Remove {item.radiator.name}?",
      detail: "Its size and its counted turns will go with it.",
      accept: "Remove it",
      is_destructive: true,
    ) {
      desk.remove_radiator(item.id, shown)
    }
  }

  action ask_to_clear() {
    skip if running

    shown = listed.items
    if await dialog.confirm(
      "Clear this house?",
      detail: "Its address and all of its radiators will go.",
      accept: "Clear it",
      is_destructive: true,
    ) {
      desk.clear_survey(shown)
    }
  }

  <main class="two-sides">
    <House lines={List.filled_by(@radiators.size, at => Line { at, radiator: @radiators[at] })}/>
    <section class="panel">
      <Heading over="Before you measure">"List the radiators"</Heading>
      if desk.is_unreadable {
        <p class="alert warning">
          "The job that was saved in this browser couldn't be read, so this is a new one."
        </p>
      }
      <p>
        "Add each one, and drag them into the order that the pipes reach them, nearest the boiler first. A guess will do."
      </p>
      <label>
        "Address, for the card"
        <input maxlength="80" value={listed.address} on.input={desk.set_address(value)}/>
      </label>
      for at, floor in Floor.all key floor {
        <div class="floor">
          <h2>{floor.label}</h2>
          <button
            class="ghost small"
            aria-label="Add a radiator: {floor.label}"
            on.click={add_on(floor)}
          >
            <Icon name={icons.plus}/>"Add a radiator"
          </button>
          <sortable.Column board={@board} index={at} label={floor.label} class="items">
            view row(item) {
              <ItemRow
                item={item}
                on.change={@editing = (item.id, item.radiator)}
                on.remove={ask_to_remove(item)}
              />
            }
          </sortable.Column>
        </div>
      }
      if @refusal is some(shown) {
        <p class="alert danger" role="alert">
          if shown == :all_shut {
            "Every lockshield is shut. Open one, so that the water has a way round."
          } else {
            "List at least two radiators to balance."
          }
        </p>
      }
      <p>"Then turn every thermostatic head right up, and run the heating for twenty minutes."</p>
      <div class="row">
        <button class="primary" on.click={begin()}>"Start the readings"</button>
      </div>
      <footer class="row">
        if not listed.items.is_empty() {
          <button class="ghost small" on.click={ask_to_clear()}>"Clear this house"</button>
        }
      </footer>
    </section>
    if @editing is some((id, first)) {
      <RadiatorForm id={id} first={first} on.close={@editing = none}/>
    }
  </main>
}

view ItemRow(item: Item, on.change, on.remove) {
  radiator = item.radiator

  <div class="item">
    <div>
      <b>{radiator.name}</b><small>"{radiator.kind.label}, {radiator.valve.setting()}"</small>
    </div>
    <button class="ghost icon" aria-label="Change {radiator.name}" on.click={on.change()}>
      <Icon name={icons.pencil}/>
    </button>
    <button class="ghost icon" aria-label="Remove {radiator.name}" on.click={on.remove()}>
      <Icon name={icons.x}/>
    </button>
  </div>
}
