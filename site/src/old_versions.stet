// Opens the jobs that earlier versions of the page saved. None of today's rules is here.
//
// A visit, a job and a room each have a version of their own. They've been saved in three ways:
//
//            Visit    Job    Room       What a room had
//   First    VisitV1  JobV1  JobV1Room  one fault in `excused`: a look, or sludge that was left
//   Second   VisitV1  Job    RoomV1     one look in `excused`, and a field for sludge that was left
//   Today    Visit    Job    Room       a list of looks, and that field for sludge
//
// Passes and marks of seized came during the second, as fields with defaults. The first, and the
// start of the second, kept the real house in another storage area, from which desk.stet moves it.
import json { Json }
import ./fault { Fault, diagnose }
import ./job { Job, Round, Turn, Work, is_in_order }
import ./pass { Pass }
import ./radiator { Radiator }
import ./room { Finding, LeftSludge, Room }

pub type VisitV1 {
  pub readonly address: Text,
  pub readonly job: Job,
  pub readonly adjusted_at: Moment? = none,
  pub readonly read_at: Moment? = none,
  pass: Pass? = none,
  pub readonly passes_started: Int = 0,
  pub readonly dropped: List<Turn> = [],
}
  claim if @pass is some(pass) and pass.made > 0 { @job.is_all_unread() }
  claim every turn in @dropped { turn.room < @job.rooms.size }

pub VisitV1 is Json

// A look for air could pass over a stuck valve, and a pass could then be started. Faults come
// first, so such a pass ends as the visit is opened.
pub fn VisitV1.upgraded_pass(self) -> Pass? {
  if @pass is some(saved) and saved.fits(@job) { saved } else { none }
}

pub data RoomV1 {
  radiator: Radiator,
  finding: Finding = :unread,
  excused: Fault? = none,
  sludge: LeftSludge? = none,
  is_seized: Bool = false,
} where excused != :sludge

pub RoomV1 is Json

pub fn RoomV1.upgraded(self) -> Room {
  looks: List<Fault> = if @excused is some(fault) { [fault] } else { [] }
  Room {
    radiator: @radiator,
    finding: @finding,
    excused: looks,
    sludge: @sludge,
    is_seized: @is_seized,
  }
}

data JobV1Room { radiator: Radiator, finding: Finding = :unread, excused: Fault? = none }

pub type JobV1 {
  rooms: List<JobV1Room>,
  pub readonly log: List<Work> = [],
  pub readonly round: Int = 1,
  pub readonly history: List<Round> = [],
}
  claim @rooms.size >= 2
  claim any room in @rooms { not room.radiator.valve.is_shut() }
  // allow(slow-guard): a house has tens of radiators, and a job has tens of lines in its log.
  claim every work in @log { work.fits(@rooms.map(room => room.radiator)) }
  claim is_in_order(@history, @rooms.size, @log.size)

pub JobV1 is Json

pub fn JobV1.upgraded_rooms(self) -> List<Room> {
  claim result.size == @rooms.size
  claim every at, room in @rooms {
    result[at].radiator == room.radiator
      and result[at].finding == room.finding
      and if room.excused == :sludge {
        result[at].sludge is not none
      } else {
        every fault: Fault { result[at].excused.has(fault) == (room.excused == fault) }
      }
  }

  List.filled_by(@rooms.size, at => {
    JobV1Room { radiator, finding, excused } = @rooms[at]
    next = if excused == :sludge {
      RoomV1 { radiator, finding, sludge: @left_sludge(at) else :standing }
    } else {
      RoomV1 { radiator, finding, excused, sludge: @left_sludge(at) }
    }

    next.upgraded()
  })
}

// A JobV1 dropped a room's sludge at any reading without the sign, so this goes by the log. It
// kept no readings from an unfinished round, and where that leaves a doubt, the sludge stands.
fn JobV1.left_sludge(self, at: Size) -> LeftSludge? {
  left = try @log.find_last_where(work => work == :excused(at, :sludge))
  is_raised_again = @rooms[at].finding == :owed(:sludge) or @log[left..].has(:mended(at, :sludge))
  was_hot = @history.any(round => round.log_size > left and round.readings.get(at)?.feel == :hot)
  if is_raised_again or was_hot { return none }

  // It may have been owed from the round before, and then no correction takes it back.
  if @log[..left].find_last_where(is_adjustment) is some(began) {
    is_just_mended = @log[began] is :mended(room, _) and room == at
    if not is_just_mended and not @had_no_sign(at, began) { return :standing }
  }

  ended = @log[left..].find_where(is_adjustment).map(it => left + it) else @log.size
  if @had_no_sign(at, ended) { none } else if ended == @log.size { :fresh } else { :standing }
}

fn is_adjustment(work: Work) -> Bool { work is not :excused(_, _) }

// Whether a room is on record with no sign of sludge, in the round that ends at this point of the
// log.
fn JobV1.had_no_sign(self, at: Size, log_size: Size) -> Bool {
  found = if log_size == @log.size and @rooms[at].finding is :read(reading) {
    some(reading)
  } else {
    (@history.last_where(round => round.log_size == log_size) else return false).readings.get(at)
  }

  found is some(last) and not diagnose(last, [], true).has(:sludge)
}
