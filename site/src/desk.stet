// What's saved in the browser. Other files can change it only through the functions here.
import storage
import widgets/toasts
import ./house { House }
import ./job { Refusal }
import ./practice
import ./radiator { Floor, Radiator }
import ./survey { Change, Item }
import ./visit { Entry, Visit }

const moved_on = "That wasn't entered, because the job has moved on."
const list_changed = "That wasn't done, because the list was changed or used in another tab."

// This is kept apart, so that practising never disturbs a real job.
live practice_slot = storage.slot("practice", new_practice())

// Earlier versions kept the real house here. It stands in until the first save, and isn't copied as
// the page opens, since that could write over a newer one that's being put back after a crash.
live earlier_slot = storage.slot("house", House())

// `:unsent` is the one area that outlasts a crash. A turn that was lost would be asked for again.
live house_slot = storage.slot("house", @earlier_slot.value, area: :unsent)

// Once the house has moved, the copy that's left behind has readings that are out of date.
task empty_earlier_slot {
  run while @house_slot.found is not none and not @house_slot.has_failed

  if @earlier_slot.value != House() { @earlier_slot.set(House()) }
}

pub live practice_visit = @practice_slot.value
pub live real_visit = @house_slot.value.visit
pub live listed = @house_slot.value.survey

pub live is_unreadable =
  @house_slot.is_unreadable or (@house_slot.found is none and @earlier_slot.is_unreadable)

fn new_practice(first_round: Int = 1) -> Visit {
  Visit("The practice house", practice.new_job(first_round: first_round))
}

// The page only offers what the job allows, so a refusal means that another tab got there first.
pub fn enter(entry: Entry, shown_round: Int, is_practice: Bool) {
  now = Clock.now()
  {
    if is_practice {
      @practice_slot.change(visit => visit.enter(entry, now))
    } else if @house_slot.change(it => it.enter(entry, shown_round, now)) == :restarted_instead {
      toasts.show("{moved_on} {what_to_check(entry)}", kind: :warning, duration: 0s)
    }
  } catch _ {
    toasts.show(moved_on, kind: :warning)
  }
}

fn what_to_check(entry: Entry) -> Text {
  if entry.turn() is some(turn) and @real_visit is some(visit) {
    job = visit.job
    if job.rooms[turn.room].is_seized {
      return "{job.name(turn.room)}: the lockshield is marked as seized. Read every radiator again, and enter your own turn if it has moved."
    }

    "{job.name(turn.room)}: see that the lockshield is {job.valve(turn.room).setting()}. Then read every radiator again."
  } else {
    "Read every radiator again."
  }
}

pub fn restart_practice() {
  @practice_slot.change(visit => visit = new_practice(first_round: visit.job.round + 1))
}

pub fn begin_job() { @house_slot.change(house => house.begin_job()) }

pub fn end_job(shown_round: Int) { @house_slot.change(house => house.end_job(shown_round)) }

fn change_list(change: Change, shown: List<Item>) {
  @house_slot.change(house => house.change_list(change, shown)) catch Refusal(_) {
    toasts.show(list_changed, kind: :warning)
  }
}

pub fn set_address(address: Str) { change_list(:address(address), @listed.items) }

// `shown` is the list as it was when the form was opened.
pub fn put_radiator(id: Int?, radiator: Radiator, shown: List<Item>) {
  change_list(:put(id, radiator), shown)
}

pub fn move_radiator(id: Int, floor: Floor, before: Int?) {
  change_list(:move(id, floor, before), @listed.items)
}

// In these two, `shown` is the list as it was when the question was asked.
pub fn remove_radiator(id: Int, shown: List<Item>) { change_list(:remove(id), shown) }

pub fn clear_survey(shown: List<Item>) { change_list(:clear, shown) }
