// Counts the observers, so that they can't take the places of the rig and the model.
pub shared port Observers = Room { enter, leave }

pub type Room { seats: Size, taken: Int = 0 }

// However an observer's connection ends, this is dropped, and that frees its seat.
pub unique type Seat {} cleanup Observers.leave()

// With more reports than this at once, the rig's ticks begin to be late.
const max_seats = 16

pub fn new(max_connections: Int) -> Room {
  Room { seats: max_connections.ceil_div(4).clamp(0, max_seats) }
}

pub fn Room.enter(edit self) -> Seat? {
  if @taken >= @seats { return none }
  @taken += 1
  Seat {}
}

pub fn Room.leave(edit self) { @taken -= 1 }
