// The one step of releases.stet that has to be here, since Activity's claim keeps its fields
// private.

part of activity

// Fills in a quiet hour's rooms, which the first three releases didn't save.
pub fn Activity.assume_room(edit self, room: Room) {
  if @candidate is some(saved) {
    @candidate = Candidate { ..saved, from_room: room, to_room: room }
  }
}
