// What's saved in the browser. Other files can change it only through the functions here.
import storage
import widgets/toasts
import ./fault { Fault }
import ./job { Job, Turn }
import ./practice
import ./radiator { Floor, Radiator }
import ./reading { Reading }
import ./survey { Survey }

pub type Entry =
  | reading(room: Size, reading: Reading, round: Int)
  | practice_readings
  | mended(room: Size, fault: Fault)
  | excused(room: Size, fault: Fault)
  | turned(Turn)
  | restarted

live practice_slot = storage.slot("practice", practice.new_job())
live survey_slot = storage.slot("survey", Survey {})

pub live practice_job = @practice_slot.value
pub live listed = @survey_slot.value

fn apply(edit job: Job, entry: Entry) {
  match entry {
    :reading(room, reading, round) => job.record(room, reading, round)
    :practice_readings => practice.behind_the_walls.read_all(edit job)
    :mended(room, fault) => job.mend(room, fault)
    :excused(room, fault) => job.excuse(room, fault)
    :turned(turn) => job.turn(turn)
    :restarted => job.restart()
  }
}

// The page only offers what the job allows, so a refusal means that another tab got there first.
pub fn enter(entry: Entry) {
  @practice_slot.change(job => apply(edit job, entry)) catch _ {
    toasts.show("That wasn't entered, because the job has moved on.", kind: :warning)
  }
}

pub fn set_address(address: Str) { @survey_slot.change(it => it.address = address) }

pub fn put_radiator(id: Int?, radiator: Radiator) {
  @survey_slot.change(it => it.put(id, radiator))
}

pub fn move_radiator(id: Int, floor: Floor, before: Int?) {
  @survey_slot.change(it => it.move(id, floor, before))
}

pub fn remove_radiator(id: Int) { @survey_slot.change(it => it.remove(id)) }

pub fn clear_survey() { @survey_slot.set(Survey {}) }
