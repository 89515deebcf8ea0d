// Follows drawn jobs with a notebook that's written from the rules about sludge in README.md.
import json
import ./card
import ./helpers { job_with }
import ./job { Job, Refusal, Turn }
import ./reading { Feel, Reading }
import ./visit { Visit }

type Place = first | second | third

table Sample | feel: Feel   | flow: Int | back: Int {
  hot        | :hot         | 700       | 500
  brisk      | :hot         | 700       | 640
  level      | :cold_bottom | 700       | 450
  choked     | :cold_bottom | 299       | 290
  silted     | :cold_bottom | 700       | 620
  starved    | :cold_bottom | 700       | 449
  lukewarm   | :lukewarm    | 700       | 520
  airy       | :cold_top    | 700       | 520
  dead       | :cold        | 200       | 190
}

type Act =
  | read(Place, Sample)
  | read_rest(Sample, Sample, Sample)
  | leave(Place)
  | leave_all
  | mend(Place)
  | flush(Place)
  | turn(Place)
  | read_again
  | reload

// `is_fresh` says that the sludge was left on the word of this round's reading.
data Note {
  sample: Sample? = none,
  is_owed: Bool = false,
  is_left: Bool = false,
  is_fresh: Bool = false,
}

type Fitter { job: Job, notes: List<Note> }

// Of the samples, `silted` shows sludge by itself, and `level` does beside `hot`.
fn Fitter.sees_sludge(self, at: Size) -> Bool {
  sample = @notes[at].sample
  sample == :silted or (sample == :level and @notes.any(note => note.sample == :hot))
}

fn Fitter.is_asked(self, at: Size) -> Bool {
  @notes[at].is_owed or (@sees_sludge(at) and not @notes[at].is_left)
}

fn Fitter.read(edit self, at: Size, sample: Sample) {
  reading = Reading { feel: sample.feel, flow: sample.flow, back: sample.back }
  @job.record(at, reading, @job.round) catch _ { return }
  @notes[at].sample = sample
  if @notes[at].is_fresh and not @sees_sludge(at) { @notes[at] = Note { sample } }
}

fn Fitter.leave(edit self, at: Size) {
  fault = @job.suspicion(at) else return
  @job.excuse(at, fault)
  sample = @notes[at].sample
  if fault == :sludge {
    @notes[at] = Note { sample, is_left: true, is_fresh: sample is not none }
  }
}

fn Fitter.begin_round(edit self) {
  @notes = List.filled_by(3, at => Note { is_owed: @is_asked(at), is_left: @has_left(at) })
}

fn Fitter.has_left(self, at: Size) -> Bool {
  @notes[at].is_left and @notes[at].sample?.feel != :hot
}

fn Fitter.flush(edit self, at: Size) {
  if not @is_asked(at) and not @has_left(at) {
    expect @job.mend(at, :sludge) fails Refusal.no_such_fault
    return
  }

  @job.mend(at, :sludge)
  @begin_round()
  @notes[at] = Note {}
}

fn Fitter.do(edit self, act: Act) {
  match act {
    :read(place, sample) => @read(Int(place), sample)
    :read_rest(a, b, c) => for at, sample in [a, b, c] {
      if @notes[at].sample is none { @read(at, sample) }
    }
    :leave(place) => @leave(Int(place))
    :leave_all => for at in 0..3 { @leave(at) }
    :mend(place) => if @job.suspicion(Int(place)) is some(fault) {
      @job.mend(Int(place), fault)
      @begin_round()
      @notes[Int(place)].is_owed = false
    }
    :flush(place) => @flush(Int(place))
    :turn(place) => {
      from = @job.valve(Int(place)).open
      @job.turn(Turn { room: Int(place), from, to: from - 1 }) catch _ { return }
      @begin_round()
    }
    :read_again => {
      @job.restart()
      @begin_round()
    }
    :reload => @job = json.decode<Visit>(json.encode(Visit("", @job))).job
  }
}

// Checks the card that the fitter would get by finishing this round and mending nothing.
fn check_card(take fitter: Fitter) {
  for act in [Act.leave_all, :read_rest(:lukewarm, :lukewarm, :lukewarm), :leave_all] {
    fitter.do(act)
  }

  sheet = card.write(fitter.job) else return
  for at, note in fitter.notes {
    expect sheet.to_do_words().count(line => line.starts_with("Room {at}: suspected of sludge."))
      == if fitter.has_left(at) { 1 } else { 0 }

    // A choked radiator is listed for its valve instead.
    expect sheet.to_do_words()
        .has("Room {at}: cold at the bottom. It may be short of water, or have sludge in it.")
      == (note.sample is some(:level | :starved) and not note.is_left)
  }
}

test "whatever a fitter does, the questions and the cards agree with the notebook" (
  acts: List<Act>,
) {
  var fitter = Fitter { job: job_with([12, 12, 12], []), notes: List.filled(3, Note {}) }
  for act in acts {
    fitter.do(act)
    for at, note in fitter.notes {
      expect (fitter.job.suspicion(at) == :sludge) == fitter.is_asked(at)
    }

    check_card(fitter)
  }
}
