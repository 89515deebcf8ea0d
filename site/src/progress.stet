// The story of a job: each full round of readings, and the work that led up to it.
import ./advice
import ./job { Job, Round, Work }
import ./reading { spread }
import ./valve { Valve }

pub data Stage { work: Text, drops: List<Int>, spread: Int, is_balanced: Bool, is_current: Bool }

pub fn stages(job: Job) -> List<Stage> {
  // A stage is marked as current only if it's this round, and every radiator has been read.
  claim every stage in result {
    if stage.is_current {
      job.readings().size == job.rooms.size and stage.drops == job.readings().map(it => it.drop())
    }
  }

  var rounds = job.history
  if job.is_all_read() {
    rounds.push(Round { readings: job.readings(), log_size: job.log.size })
  }

  var stages = List<Stage>(), told = 0
  for at, round in rounds {
    work = job.log[told..round.log_size].filter_map(it => describe(job, it))
    told = round.log_size
    stages.push(Stage {
      work: if not work.is_empty() {
        work.join(", ")
      } else if at == 0 {
        "As found"
      } else {
        "Read again"
      },
      drops: round.readings.map(reading => reading.drop()),
      spread: spread(round.readings),
      is_balanced: advice.is_balanced(round.readings),
      is_current: at == job.history.size,
    })
  }

  stages
}

fn describe(job: Job, work: Work) -> Text? {
  match work {
    :turned(turn) =>
      "{job.name(turn.room)} to {Valve { ..job.valve(turn.room), open: turn.to }.setting()}"
    :mended(at, fault) => "{job.name(at)} {fault.repair}"
    :excused(_, _) | :restarted => none
  }
}
