// The form for one radiator's reading.
import ../draft { Draft, Taken }
import ../job { Job }
import ../practice
import ../reading { Feel, Mistake, Reading }
import ./panel_art { PanelArt }
import ./heading { Heading }

table explain(mistake: Mistake) -> Str {
  :no_feel              => "Choose where the radiator feels cold."
  :bad_flow             => "Give the flow pipe's temperature, from 0 to 100 °C, such as 68.5."
  :bad_return           => "Give the return pipe's temperature, from 0 to 100 °C, such as 57."
  :swapped              => "The return can't be hotter than the flow. The flow is whichever pipe is hotter."
  :hot_with_cold_pipes  => "A radiator can't be hot all over with both pipes under 30 °C. Check the thermometer."
  :hot_with_cold_return => "A radiator can't be hot all over with its return pipe under 18 °C, which is colder than the room. Check for a missing digit."
}

// The caller gives this a new key for each radiator and round, so nothing typed is carried over.
// If it were, the job would refuse it, since the draft has the round in which it was begun.
pub view ReadingStep(job: Job, at: Size, is_practice: Bool, on.save: Taken, children: view()) {
  var draft = Draft(job, at)
  var mistake: Mistake? = none

  fn save() {
    on.save(@draft.finish()) catch found { @mistake = found }
  }

  fn measure() {
    @draft.fill(practice.behind_the_walls.read(job, at))
    @mistake = none
  }

  fn swap_pipes() {
    @draft.swap_pipes()
    @mistake = none
  }

  is_correction = job.rooms[at].reading() is not none

  <Heading
    over={
      if is_correction {
        "Correct a reading"
      } else {
        "Reading {job.readings().size + 1} of {job.rooms.size}"
      }
    }
  >
    {job.name(at)}
  </Heading>
  children()
  <form on.submit={save()} on.input={@mistake = none}>
    <fieldset>
      <legend>"Run a hand over it. How does it feel?"</legend>
      <div class="feels">
        for choice in Feel.all {
          <label>
            <input
              type="radio"
              name="feel"
              checked={@draft.feel == choice}
              on.change={@draft.feel = choice}
            />
            <svg viewBox="-36 8 72 64" aria-hidden="true">
              <PanelArt kind={:medium} reading={example_of(choice)}/>
            </svg>
            {choice.label}
          </label>
        }
      </div>
    </fieldset>
    <div class="pipes">
      <label>
        "Flow pipe, °C"
        <input
          inputmode="decimal"
          autocomplete="off"
          placeholder="the hotter one"
          value={edit @draft.flow}
        />
      </label>
      <label>
        "Return pipe, °C"
        <input
          inputmode="decimal"
          autocomplete="off"
          placeholder="the cooler one"
          value={edit @draft.back}
        />
      </label>
    </div>
    if @mistake is some(shown) { <p class="alert danger" role="alert">{explain(shown)}</p> }
    <div class="row">
      <button class="primary">"Save reading"</button>
      if @mistake == :swapped {
        <button type="button" on.click={swap_pipes()}>"Swap them"</button>
      } else if is_practice {
        <button type="button" on.click={measure()}>"Measure this one"</button>
      }
    </div>
  </form>
}

fn example_of(feel: Feel) -> Reading {
  if feel == :lukewarm {
    Reading { feel, flow: 600, back: 420 }
  } else {
    Reading { feel, flow: 700, back: 600 }
  }
}
