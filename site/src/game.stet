// The game that's on the page.
import ./judge
import ./play { Move, Play }
import ./tangle { Tangle }
import ./tour

pub var current = Play(Tangle(tour.levels[0].seabed))
pub live attempt = @current.attempt
pub live crossings = judge.crossings(@attempt.legs, @attempt.seabed.marks)

pub fn make(move: Move) { @current.make(move) }
