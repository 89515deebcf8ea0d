// A real house, from one job to the next. It's being surveyed whenever it has no visit.
import json { Json }
import ./job { Job, Refusal }
import ./survey { Change, Item, Survey }
import ./visit { Entry, Visit, is_noted, is_welcome }

pub type House {
  pub readonly survey: Survey = Survey {},
  pub readonly visit: Visit? = none,

  // The last round of the jobs that have ended. The next job counts on from here, so that a tab
  // which still shows one of them can't pass for being up to date.
  ended_round: Int = 0,
}
  claim if @visit is some(visit) { visit.job.round > @ended_round }
  claim every method { @ended_round >= old @ended_round }

  // Once a job has gone, all of its rounds are over.
  claim every method {
    if old @visit is some(visit) and @visit is none { @ended_round >= visit.job.round }
  }

  // Only an entry changes a job, and only ending it loses it.
  claim every method except [enter, end_job] { old @visit is none or @visit == old @visit }

  // Ending a job writes over the list, so any change to it before then would be lost.
  claim every method except [end_job] { old @visit is none or @survey == old @survey }

pub House is Json { is_saved = true }

pub fn House.new() -> House { House {} }

// `shown` is the list that was on the fitter's screen.
pub fn House.change_list(edit self, change: Change, shown: [Item]) {
  // A change is made only to the list that it was meant for. There, only a name can be refused.
  spec is_as_shown = old @visit is none and old @survey.items == shown
  claim if succeeds { is_as_shown } else { identical(self, old self) }
  claim if is_as_shown and change is not :put(_, _) { succeeds }

  if @visit is not none or @survey.items != shown { fail Refusal.out_of_date }
  @survey.apply(change)
}

pub fn House.begin_job(edit self) {
  claim if succeeds and old @visit is none {
    @visit is some(visit)
      and visit.job.round > @ended_round
      and visit.job.radiators() == @survey.radiators()
      and visit.job.readings().is_empty()
  }

  if @visit is not none { return }
  job = Job(@survey.radiators(), first_round: @ended_round + 1)
  @visit = Visit(@survey.address.trim(), job)
}

// A turn or a repair has been made by the time that it's entered. So if the job has no place for
// one, it begins a new round instead.
pub type Outcome = entered | restarted_instead

// `shown_round` is the round that was on the fitter's screen.
pub fn House.enter(edit self, entry: Entry, shown_round: Int, now: Moment) -> Outcome {
  // Nothing that was meant for an earlier job gets in, and nor does a made-up reading.
  claim if succeeds {
    shown_round > @ended_round and entry is not :practice_readings
  }

  claim if fails { identical(self, old self) }

  // Once the fitter has told of a turn or a repair in this job, no earlier reading is current,
  // whether or not the job had a place for it.
  claim if shown_round > @ended_round and entry is :turned(_) | :pass_turned(_) | :mended(_, _) {
    if @visit is some(visit) { visit.job.readings().is_empty() }
  }

  // Whatever else the job has a place for goes in.
  claim if old @visit is some(before)
      and shown_round > @ended_round
      and entry is not :practice_readings {
    (succeeds and result == :entered) == is_welcome(before, entry)
  }

  claim if succeeds {
    old @visit is some(before) and @visit is some(after) and match result {
      :entered => is_noted(before.job, entry, after.job)
      :restarted_instead => entry is :turned(_) | :pass_turned(_) | :mended(_, _)
        and is_noted(before.job, :restarted, after.job)
    }
  }

  if shown_round <= @ended_round { fail Refusal.out_of_date }
  if entry is :practice_readings { fail Refusal.not_allowed }
  edit visit = @visit else fail Refusal.out_of_date
  visit.enter(entry, now) catch refusal {
    if entry is not :turned(_) | :pass_turned(_) | :mended(_, _) { fail refusal }
    visit.enter(:restarted, now)
    return :restarted_instead
  }

  :entered
}

// The list of radiators is kept, with the valves as the job has left them.
pub fn House.end_job(edit self, shown_round: Int) {
  claim if old @visit is some(visit) and shown_round > old @ended_round {
    @visit is none and @survey.items.map(item => item.radiator) == visit.job.radiators()
  } else {
    identical(self, old self)
  }

  if shown_round <= @ended_round { return }
  visit = @visit.take() else return
  @survey = Survey.of(visit.address, visit.job.radiators())
  @ended_round = max(@ended_round, visit.job.round)
}
