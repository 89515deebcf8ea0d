// A troubleshooter for a house whose radiators don't all get warm.
import icons { Icon }
import ./views/welcome { Welcome }

view Page() {
  <div class="page">
    <header class="masthead">
      <a class="name" href="/"><Icon name={icons.heater}/>"The Last Cold Radiator"</a>
    </header>
    <Welcome/>
  </div>
}
