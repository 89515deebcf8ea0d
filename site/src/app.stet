// A troubleshooter for a house whose radiators don't all get warm.
import icons { Icon }
import router
import site
import widgets/dialog
import widgets/toasts
import ./desk
import ./taps
import ./views/survey_screen { SurveyScreen }
import ./views/welcome { Welcome }
import ./views/work { Work }

// The screen is named in the query string, so the site works in any folder of any static host.
const config = site.Config { base: "./" }

// No job is ended or started over, and no radiator or list is lost, without a yes.
claim before desk.end_job(_) { dialog.confirm returned true }
claim before desk.remove_radiator(_, _) { dialog.confirm returned true }
claim before desk.clear_survey(_) { dialog.confirm returned true }
claim before desk.restart_practice() { dialog.confirm returned true }

type Screen = welcome | practice | job

view Page() {
  live screen = Screen.from_name(router.query("show") else "") else :welcome

  // The step can change with no tap here, as it does when another tab enters something.
  task hold_taps {
    restart on @screen, desk.real_visit, desk.practice_visit, desk.listed.items

    taps.wait_for_new_step()
  }

  <div class="page" on.mount={taps.listen()}>
    <header class="masthead">
      <a class="name" href="?show=welcome"><Icon name={icons.heater}/>"The Last Cold Radiator"</a>
    </header>
    match @screen {
      :welcome => <Welcome/>
      :practice => <Work visit={desk.practice_visit} is_practice={true}/>
      :job => if desk.real_visit is some(visit) {
        <Work visit={visit} is_practice={false}/>
      } else {
        <SurveyScreen listed={desk.listed}/>
      }
    }
    <dialog.ConfirmDialog/>
    <toasts.ToastList/>
  </div>
}
