// Lets the fitter enter a turn that wasn't the one advised.
import widgets/dialog
import ../job { Job, Turn }
import ../valve { Quarters, Valve }

pub view OwnTurn(job: Job, first_room: Size, on.turn: Turn, on.close) {
  var room = first_room
  var to: Quarters = max(job.valve(first_room).open, 1)

  live valve = job.valve(@room)
  live turn = Turn { room: @room, from: @valve.open, to: @to }

  fn choose_room(chosen: Size) { (@room, @to) = (chosen, max(job.valve(chosen).open, 1)) }

  <dialog.Dialog aria-label="Enter your own turn" on.close={on.close()}>
    <h2>"Enter your own turn"</h2>
    <form on.submit={on.turn(@turn)}>
      <label>
        "Radiator"
        <select value={@room} on.change={choose_room(value)}>
          for at in 0..job.rooms.size { <option value="{at}">{job.name(at)}</option> }
        </select>
      </label>
      <label>
        "Lockshield"
        <select value={edit @to}>
          for open in 1..=@valve.travel {
            <option value="{open}">{Valve { ..@valve, open }.setting()}</option>
          }
        </select>
      </label>
      if @to != @valve.open and not job.allows(@turn) {
        <p class="alert warning" role="alert">
          if job.blockages().find(true) is some(blocked) {
            "{job.name(blocked)} is blocked, so it's no clear path for the pump. This lockshield can be closed only if another is left fully open, on a radiator that isn't blocked."
          } else {
            "This is the last lockshield that's fully open. Leave it so, to keep one clear path for the pump."
          }
        </p>
      } else {
        <p class="muted">"The page has it as {@valve.setting()}."</p>
      }
      if job.rooms[@room].is_seized {
        <p class="muted">"It's marked as seized. Entering a turn clears the mark."</p>
      }
      <footer>
        <button type="button" on.click={on.close()}>"Cancel"</button>
        <button class="primary" disabled={not job.allows(@turn)}>"Enter this turn"</button>
      </footer>
    </form>
  </dialog.Dialog>
}
