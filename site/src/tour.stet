// The twelve seabeds of the tour, from easy to hard. They were picked from the generator's.
import ./chart
import ./deduce
import ./judge
import ./seabed { Seabed }

pub data Level { title: Text, tip: Text, seabed: Seabed }

// The tour is a constant, so an unfair seabed stops the build, and costs the page nothing to check.
fn level(title: Str, tip: Str, drawing: Str) -> Level {
  claim judge.has_one_answer(result.seabed)

  ground = chart.parse(drawing)
  if deduce.solve(ground) is none { panic("a seabed has to have one answer, and take no guess") }
  Level { title, tip, seabed: ground }
}

pub const levels: List<Level> = [
  level(
    "After You",
    "The numbers on a shell are the lengths of its legs. Legs run straight, along a row, a column or a diagonal. The blue ring is where blue passes on top.",
    """
      . . * * . . *
      . . . . . . .
      * . . C . . *  | 2 3 3 4
      . . . . . . .
      . . S . . * .  | 2 3 4 4
      . . . s . . .
      . . . * * . .
      """,
  ),
  level(
    "Three's a Crowd",
    "Two legs cross at every ring, and the ring has the color of the one on top. That crab is the taller.",
    """
      . . * . * * . .
      . . . . . . . .
      * . . . S . . *  | 2 3 4 5
      . . C . . . c *  | 3 4 4 5
      * . . . . K . .  | 2 3 4 5
      . * . . s . . .
      . . . . . . . .
      . . * . * * * .
      """,
  ),
  level(
    "Is This Yours?",
    "Several crabs can reach some of these feet. Start with the feet that only one can.",
    """
      . * * . . * . . .
      * . s . * . . . .
      * k . . . . K . *  | 2 4 5 6
      . . S . . . . . *  | 2 3 4 6
      * . . . . C . . *  | 3 4 4 5
      . . . . . . . . .
      . * a . A . * . .  | 2 3 4 5
      . * * . . . * . .
      . . . . . . * . .
      """,
  ),
  level(
    "Over and Under",
    "A crab can't be both taller and shorter than another. If your legs say so, one of them is wrong.",
    """
      . . . * . . * *
      . . * . . . . .
      * . . . . K . *  | 2 2 4 5
      * . . . . . k .
      * . C . . s * *  | 2 3 4 4
      . . . . . . . .
      . * . S . * . .  | 2 3 4 6
      . . . . . . . .
      """,
  ),
  level(
    "Rock, Paper, Pincers",
    "Three crabs can't each stand over the next, all the way round.",
    """
      * . . . . . * . .
      * a . . S . . . *  | 4 4 4 6
      * . . . . . C . *  | 2 5 6 6
      . . . . . . . . .
      . . K . . . k s *  | 2 3 4 6
      * . . . . A . . *  | 2 3 5 5
      * . . . . . . . .
      . . . . * * * * .
      * . * . . . . . .
      """,
  ),
  level(
    "Excuse My Reach",
    "When you're stuck, look for a leg that would have to duck under a shorter crab.",
    """
      * . * * * . . . .
      . . . a . . * . .
      * . K . . . . * *  | 2 2 5 6 6
      . . . . . . . . .
      * . . C . . A . *  | 3 3 3 4 4  | 2 2 3 4
      . . c . . . . . .
      * . . . S . k . *  | 2 2 4 4 6
      * . . . . . * . .
      . . * * * . * . *
      """,
  ),
  level(
    "Knees Everywhere",
    "A ring always gives away one leg, since its own crab has to pass through it.",
    """
      . . . * * * . * . .
      . * * . k . . . . .
      * . . . . S . . . *  | 2 4 4 5 6
      * . A . . . a * . .  | 2 3 5 5 6
      * c . . K . . k * .  | 3 4 4 4 5
      * . . . . . V . . *  | 2 3 3 4 6
      . * . C . . . v * *  | 2 3 3 5 6
      . . . . . . . . * .
      . . . * . * . * . .
      * . * . * . * . . .
      """,
  ),
  level(
    "Mind Your Step",
    "Legs may also cross where there's no ring. The taller crab is still on top.",
    """
      * * * * * * . * . *
      * a . c * . . . . .
      * . A . * k . V . *  | 2 2 2 2 6 7  | 2 2 2 2 3
      . . . . . . . . . .
      . S . C . . . * . *  | 3 4 4 5  | 3 3 4 4
      . . . . . . . . . .
      * . . s . K . . . *  | 2 3 4 5 6
      * . . . . . . . . .
      . . . * . * . . * .
      . * * . . . . . * .
      """,
  ),
  level(
    "Rush Hour",
    "Two knots in this pile can only be undone by knowing who's taller.",
    """
      * . * * . * * * * . .
      . . . . . . k . . . *
      * . r . . K . . . . *  | 2 2 5 5
      . . . . . . . . V . *  | 2 2 3 5 6
      * . . . . * . v . . .
      * . . S . r . . . . *  | 3 5 5 7
      . . . . . . R . . . *  | 2 4 4 6 6
      * . A . . . . . . * *  | 2 2 3 7 7
      * c . . C . * . * . .  | 2 2 2 4 4
      * . * s . . . . . . .
      . . * * * . * . . . .
      """,
  ),
  level(
    "The Long Way Round",
    "Height carries down a chain. Whoever is over your tallest neighbor is over you too.",
    """
      . * * * * . * * . . *
      . * v . * s * . . . *
      . . r . . . . . . . .
      * * . S . * . A . . .  | 2 3 3 6 7  | 2 3 3 3 7
      . . . . . . . . . . .
      * . R . . . V . . * .  | 2 2 2 4 5  | 3 4 4 5
      * . . . K . . a . * .  | 3 3 4 5 5
      * . . . . . . . . . .
      * . k . . . C . . * .  | 2 2 2 3 6
      . * * . . . . . . * .
      . . . * * . * * * . .
      """,
  ),
  level(
    "Standing Room Only",
    "Put the crabs in order as you go, and the ranking will tell you which legs can't be.",
    """
      . . . . . . . * . . . .
      . . . . * . . . * . . .
      . . * . . . * . . . . .
      * . * . . . r * * . * .
      * s . . S . . . . . * *  | 2 3 4 4 6
      * . V . . . . * . . . .  | 2 2 2 5 5
      . v . . * * p . . . K .  | 2 3 5 5
      * . R . * . p . . . . .  | 2 2 2 6
      * . . . . . . . a . * .
      * . * . C . P . . . * .  | 2 2 2 6  | 2 4 5 7
      . . * . . c . . A . * .  | 2 4 6 7
      . . * . * * * . . . . .
      """,
  ),
  level(
    "The Great Molt",
    "Each winter, real spider crabs pile up in their thousands. You only have seven.",
    """
      . . * . * . * . * * . *
      * . . . . . . . . . . .
      * v . . s . V . . P . .  | 2 2 2 6  | 2 2 2 2 6
      . . . * * . . . . . . .
      . . * . . . . * * . * *
      . * k . K . . . . p . .  | 2 3 4 4 5
      . * c . . . A . S . . *  | 2 2 3 5 5  | 2 2 3 3 6
      * * . R . . . a . . * .  | 2 3 4 4 7
      . . . . a . * . * * . .
      * . C . * . . . . . . *  | 2 2 2 2 5
      * . . . . . . . . * . .
      * * * * . . . * . . . .
      """,
  ),
]
