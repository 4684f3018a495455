// The game that's on the page.
import ./play { Move, Play }
import ./tangle { Tangle }
import ./tour

pub var current = Play(Tangle(tour.levels[0].seabed))
pub live attempt = @current.attempt

pub fn make(move: Move) { @current.make(move) }
