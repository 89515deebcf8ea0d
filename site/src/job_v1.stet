// Reads a job that was saved in version 1, which has sludge that was left in a room's `excused`.
import json { Json }
import ./fault { Fault, diagnose }
import ./job { Finding, LeftSludge, Room, Round, Work }
import ./radiator { Radiator }

data RoomV1 { radiator: Radiator, finding: Finding = :unread, excused: Fault? = none }

pub type JobV1 {
  rooms: List<RoomV1>,
  pub readonly log: List<Work> = [],
  pub readonly round: Int = 1,
  pub readonly history: List<Round> = [],
}
  claim @rooms.size >= 2
  claim any room in @rooms { not room.radiator.valve.is_shut() }

pub JobV1 is Json

pub fn JobV1.upgraded_rooms(self) -> List<Room> {
  claim result.size == @rooms.size
  claim every at, room in @rooms {
    result[at].radiator == room.radiator
      and result[at].finding == room.finding
      and if room.excused == :sludge {
        result[at].sludge is not none
      } else {
        result[at].excused == room.excused
      }
  }

  List.filled_by(@rooms.size, at => {
    RoomV1 { radiator, finding, excused } = @rooms[at]
    if excused == :sludge {
      Room { radiator, finding, sludge: @left_sludge(at) }
    } else {
      Room { radiator, finding, excused }
    }
  })
}

// Sludge is fresh if it was left in this round, and wasn't owed from the round before. If that one
// wasn't finished, there's no telling, and it's safer for the sludge to stand.
fn JobV1.left_sludge(self, at: Size) -> LeftSludge {
  began = @log.find_last_where(work => work is not :excused(_, _)) else return :fresh
  before = @history.last_where(round => round.log_size == began) else return :standing
  was_clear = before.readings.get(at) is some(reading) and diagnose(reading, [], true) != :sludge
  if was_clear and @log[began..].has(:excused(at, :sludge)) { :fresh } else { :standing }
}
