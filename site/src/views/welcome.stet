// The first screen.
import ../desk
import ../overview
import ../practice
import ./house { House }

pub view Welcome() {
  <main>
    <div class="hero">
      <div class="stack pitch">
        <h1>"The back bedroom never gets warm."</h1>
        <p>
          "It may be air, sludge or a stuck valve. Or the nearer radiators may be taking most of the water. Say what each one feels like and what its pipes read, and find out which valve to turn."
        </p>
        <div class="row">
          <a class="button primary" href="?show=practice">"Try the practice house"</a>
          <a class="button" href="?show=job">
            if desk.real_visit is none { "Start a real job" } else { "Carry on with your job" }
          </a>
        </div>
      </div>
      <House lines={overview.lines(practice.before_balancing())}/>
    </div>
    <ol class="method">
      <li>
        <h2>"Feel and measure"</h2>
        <p>"You need a hand, a pipe thermometer, and a key for the capped lockshield valves."</p>
      </li>
      <li>
        <h2>"Rule out faults"</h2>
        <p>
          "Air, sludge and stuck valves come first, since no amount of balancing will mend them."
        </p>
      </li>
      <li>
        <h2>"Turn one valve"</h2>
        <p>
          "A model of the shared pipes picks the valve and the turn. Then you read them all afresh."
        </p>
      </li>
      <li>
        <h2>"Leave a card"</h2>
        <p>
          "Print the settings for the whole house, to hang by the boiler for whoever comes next."
        </p>
      </li>
    </ol>
  </main>
}
