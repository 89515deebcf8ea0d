// What's in the reading form. It keeps the round in which it was begun, so that the job can refuse
// it if there has been an adjustment since.
import ./job { Job }
import ./reading { Feel, Reading, degrees }

pub type Draft {
  pub readonly room: Size,
  pub readonly round: Int,
  pub feel: Feel? = none,
  pub flow: Text = "",
  pub back: Text = "",
}
  claim every method { @room == old @room and @round == old @round }

// Only a draft can make one of these, so no view can put another round on what was typed.
pub type Taken { pub readonly room: Size, pub readonly round: Int, pub readonly reading: Reading }
  // No radiator is entered as hot all over with a cold flow pipe, or a return colder than the room.
  // That isn't asked of every Reading, since a saved job may have one.
  claim if @reading.feel == :hot { @reading.flow >= 300 and @reading.back >= 180 }

pub fn Draft.new(job: Job, room: Size) -> Draft {
  require room < job.rooms.size
  claim result.room == room and result.round == job.round

  // It starts with this round's reading, to be corrected, and never with an older one.
  claim if job.rooms[room].finding is :read(reading) {
    result.feel == reading.feel
      and result.flow == degrees(reading.flow)
      and result.back == degrees(reading.back)
  } else {
    result.feel is none and result.flow == "" and result.back == ""
  }

  var draft = Draft { room, round: job.round }
  if job.rooms[room].reading() is some(reading) { draft.fill(reading) }
  draft
}

pub fn Draft.fill(edit self, reading: Reading) {
  (@feel, @flow, @back) = (reading.feel, degrees(reading.flow), degrees(reading.back))
}

pub fn Draft.swap_pipes(edit self) { (@flow, @back) = (@back, @flow) }

pub fn Draft.finish(self) -> Taken {
  claim if succeeds {
    result.room == @room and result.round == @round and result.reading.feel == @feel
  }

  Taken { room: @room, round: @round, reading: reading.parse(@feel, @flow, @back) }
}
