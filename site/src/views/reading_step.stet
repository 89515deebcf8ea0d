// The form for one radiator's reading.
import ../job { Job }
import ../practice
import ../reading { Feel, Mistake, Reading, degrees }
import ./panel_art { PanelArt }
import ./heading { Heading }

table explain(mistake: Mistake) -> Str {
  :no_feel             => "Choose where the radiator feels cold."
  :bad_flow            => "Give the flow pipe's temperature, from 0 to 100 °C, such as 68.5."
  :bad_return          => "Give the return pipe's temperature, from 0 to 100 °C, such as 57."
  :swapped             => "The return can't be hotter than the flow. The flow is whichever pipe is hotter."
  :hot_with_cold_pipes => "A radiator can't be hot all over with both pipes under 30 °C. Check the thermometer."
}

// The caller gives this a new key for each radiator and round, so nothing typed is carried over.
pub view ReadingStep(job: Job, at: Size, is_practice: Bool, on.save: Reading, children: view()) {
  var feel = job.rooms[at].reading()?.feel
  var flow = job.rooms[at].reading().map(it => degrees(it.flow)) else ""
  var back = job.rooms[at].reading().map(it => degrees(it.back)) else ""
  var mistake: Mistake? = none

  fn save() {
    on.save(reading.parse(@feel, @flow, @back)) catch found { @mistake = found }
  }

  fn measure() {
    found = practice.behind_the_walls.read(job, at)
    (@feel, @flow, @back, @mistake) = (found.feel, degrees(found.flow), degrees(found.back), none)
  }

  is_correction = job.rooms[at].reading() is not none

  <Heading
    over={
      if is_correction {
        "Correct a reading"
      } else {
        "Reading {job.readings().size + 1} of {job.rooms.size}"
      }
    }
  >
    {job.name(at)}
  </Heading>
  children()
  <form on.submit={save()} on.input={@mistake = none}>
    <fieldset>
      <legend>"Run a hand over it. How does it feel?"</legend>
      <div class="feels">
        for choice in Feel.all {
          <label>
            <input type="radio" name="feel" checked={@feel == choice} on.change={@feel = choice}/>
            <svg viewBox="-36 8 72 64" aria-hidden="true">
              <PanelArt kind={:medium} reading={example_of(choice)}/>
            </svg>
            {choice.label}
          </label>
        }
      </div>
    </fieldset>
    <div class="pipes">
      <label>
        "Flow pipe, °C"
        <input
          inputmode="decimal"
          autocomplete="off"
          placeholder="the hotter one"
          value={edit @flow}
        />
      </label>
      <label>
        "Return pipe, °C"
        <input
          inputmode="decimal"
          autocomplete="off"
          placeholder="the cooler one"
          value={edit @back}
        />
      </label>
    </div>
    if @mistake is some(shown) { <p class="alert danger" role="alert">{explain(shown)}</p> }
    <div class="row">
      <button class="primary">"Save reading"</button>
      if @mistake == :swapped {
        <button type="button" on.click={(@flow, @back, @mistake) = (@back, @flow, none)}>
          "Swap them"
        </button>
      } else if is_practice {
        <button type="button" on.click={measure()}>"Measure this one"</button>
      }
    </div>
  </form>
}

fn example_of(feel: Feel) -> Reading {
  if feel == :lukewarm {
    Reading { feel, flow: 600, back: 420 }
  } else {
    Reading { feel, flow: 700, back: 600 }
  }
}
