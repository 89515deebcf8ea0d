// What a job knows of one radiator: this round's reading, and what has been looked for or left.
import json { Json }
import ./fault { Fault, diagnose }
import ./old_versions { RoomV1 }
import ./radiator { Radiator }
import ./reading { Reading }

// An adjustment wipes every reading. A fault that a reading pointed to is then `owed`, so that
// bleeding one radiator doesn't lose the air in another.
pub type Finding = unread | read(Reading) | owed(Fault)

// Sludge that was left for another day is `fresh` if this round's reading suggested it, so that a
// correction can still take it back. Otherwise it's `standing`.
pub type LeftSludge = fresh | standing

// `excused` has air or a stuck valve, or both, if the fitter has looked and not found it. Each
// lasts while its sign does. Sludge is kept apart, since a turn can take its signs away and leave
// it there. `is_seized` says that its lockshield won't turn.
pub data Room {
  radiator: Radiator,
  finding: Finding = :unread,
  excused: List<Fault> = [],
  sludge: LeftSludge? = none,
  is_seized: Bool = false,
} where not excused.has(:sludge)

pub Room is Json {
  version = 2
  fn upgrade(take old: RoomV1) -> Room { old.upgraded() }
}

pub fn Room.reading(self) -> Reading? {
  claim if result is some(reading) { @finding == :read(reading) } else { @finding is not :read(_) }

  if @finding is :read(reading) { reading } else { none }
}

// A hot reading can be corrected too, so the sludge isn't forgotten until that round ends.
pub fn Room.has_sludge_left(self) -> Bool {
  claim result
    == (@sludge is not none and not (@finding is :read(reading) and reading.feel == :hot))

  @sludge is not none and @reading()?.feel != :hot
}

// The fault that has still to be dealt with here, given all of this round's `readings`.
pub fn Room.suspicion(self, readings: [Reading], has_heat: Bool) -> Fault? {
  match @finding {
    :unread => none
    :owed(fault) => fault
    :read(reading) => {
      faults = diagnose(reading, readings, has_heat and not @radiator.valve.is_shut())
      faults.first_where(it => if it == :sludge {
        not @has_sludge_left()
      } else {
        not @excused.has(it)
      })
    }
  }
}
