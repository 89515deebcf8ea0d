import ./helpers { felt, job_with, read_all }
import ./job { Turn }

test "each full round is told with the work before it, and only the last can be current" {
  (hot, cool) = (felt(:hot, 70, 65), felt(:hot, 70, 50))
  var job = job_with([12, 12], [felt(:cold_top, 70, 68), cool])
  job.mend(0, :air)
  read_all(edit job, [hot])
  job.restart()
  read_all(edit job, [hot, cool])
  job.turn(Turn { room: 0, from: 12, to: 6 })
  job.turn(Turn { room: 0, from: 6, to: 5 })
  expect stages(job).map(it => it.is_current) == [false, false]
  read_all(edit job, [hot, hot])
  expect stages(job).map(it => (it.work, it.spread, it.is_current)) == [
    ("As found", 180, false),
    ("Room 0 bled", 150, false),
    ("Room 0 to 1½ turns open, Room 0 to 1¼ turns open", 0, true),
  ]
}
