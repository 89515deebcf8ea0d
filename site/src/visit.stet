// A job as it's saved, with where it is and when things happened.
import json { Json }
import ./draft { Taken }
import ./fault { Fault }
import ./job { Job, Turn }
import ./practice

// Pipes take about this long to show what an adjustment has done.
const settling_time = 10m

pub data Visit { address: Text, job: Job, adjusted_at: Moment? = none, read_at: Moment? = none }
pub Visit is Json { is_saved = true }

// Something that the fitter tells the page.
pub type Entry =
  | reading(Taken)
  | practice_readings
  | mended(room: Size, fault: Fault)
  | excused(room: Size, fault: Fault)
  | turned(Turn)
  | restarted

pub fn Visit.enter(edit self, entry: Entry, now: Moment) {
  round_before = @job.round
  match entry {
    :reading(taken) => @job.record(taken.room, taken.reading, taken.round)
    :practice_readings => practice.behind_the_walls.read_all(edit @job)
    :mended(room, fault) => @job.mend(room, fault)
    :excused(room, fault) => @job.excuse(room, fault)
    :turned(turn) => @job.turn(turn)
    :restarted => @job.restart()
  }

  if entry is :reading(_) { @read_at = now }
  if @job.round != round_before { @adjusted_at = now }
}

// The minutes until the pipes have settled, rounded up.
pub fn Visit.minutes_to_settle(self, now: Moment) -> Int {
  left = (@adjusted_at else return 0) + settling_time - now
  left.ms().clamp(0, settling_time.ms()).ceil_div(60_000)
}
