import ./helpers { felt, job_with }
import ./job { Refusal, Turn }
import ./visit { Entry, Visit }

const now = Moment.from_ms(0)

test "a reading that was typed before an adjustment is refused, even if it's finished after it" {
  var visit = Visit("", job_with([12, 12], [felt(:cold_top, 70, 60), felt(:hot, 70, 60)]))

  var draft = Draft(visit.job, 1)
  draft.back = "55"
  adjustment = each(Entry.mended(0, :air), :restarted, :turned(Turn { room: 0, from: 12, to: 6 }))
  if adjustment is :turned(_) { visit.enter(:excused(0, :air), now) }
  visit.enter(adjustment, now)
  expect visit.enter(:reading(draft.finish()), now) fails Refusal.out_of_date
  expect visit.job.readings().is_empty()
}

test "a reading is still taken after a look that changed nothing" {
  var visit = Visit("", job_with([12, 12], [felt(:cold_top, 70, 60), felt(:hot, 70, 60)]))

  var draft = Draft(visit.job, 1)
  draft.back = "55"
  visit.enter(:excused(0, :air), now)
  visit.enter(:reading(draft.finish()), now)
  expect visit.job.readings() == [felt(:cold_top, 70, 60), felt(:hot, 70, 55)]
}
