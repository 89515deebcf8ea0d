// The jobs that are saved in the browser: one in the practice house, and one in a real house.
import storage
import widgets/toasts
import ./fault { Fault }
import ./job { Job, Turn }
import ./practice
import ./reading { Reading }

pub type Entry =
  | reading(room: Size, reading: Reading, round: Int)
  | practice_readings
  | mended(room: Size, fault: Fault)
  | excused(room: Size, fault: Fault)
  | turned(Turn)
  | restarted

live practice_slot = storage.slot("practice", practice.new_job())

pub live practice_job = @practice_slot.value

fn apply(edit job: Job, entry: Entry) {
  match entry {
    :reading(room, reading, round) => job.record(room, reading, round)
    :practice_readings => practice.behind_the_walls.read_all(edit job)
    :mended(room, fault) => job.mend(room, fault)
    :excused(room, fault) => job.excuse(room, fault)
    :turned(turn) => job.turn(turn)
    :restarted => job.restart()
  }
}

// The page only offers what the job allows, so a refusal means that another tab got there first.
pub fn enter(entry: Entry) {
  @practice_slot.change(job => apply(edit job, entry)) catch _ {
    toasts.show("That wasn't entered, because the job has moved on.", kind: :warning)
  }
}
