// Seabeds are written in the source as charts. A capital is the body of the crab that has that
// initial, a small letter is a mark with that crab on top, and `*` is a foot. A body's reaches
// follow a `|` on its row, with a list for each body from left to right.
//
//     . S . .  | 2
//     C c . *  | 3
//     . * . .
//     . . . .
import ./grid { Spot }
import ./seabed { Body, Crab, Mark, Seabed }

// Charts never come from a player, so a faulty one panics.
pub fn parse(chart: Str) -> Seabed {
  rows = chart.lines()
  var parsed = Seabed { size: rows.size, bodies: [], feet: [], marks: [] }
  for y, row in rows {
    var parts = row.split('|').list()
    cells = parts.remove(0)
    for x, cell in cells.words().list() {
      at = Spot { x, y }
      match cell[0] {
        '.' => {}
        '*' => parsed.feet.push(at)
        'a'..='z' => parsed.marks.push(Mark { at, top: crab_named(cell) })
        else =>
          parsed.bodies.push(Body { crab: crab_named(cell), at, reaches: numbers(parts.remove(0)) })
      }
    }
  }

  parsed.bodies.sort_by(body => Int(body.crab))
  parsed
}

fn crab_named(initial: Str) -> Crab {
  Crab.all.first_where(crab => crab.name.starts_with(initial.lower_ascii()))
    else panic("no crab has this initial")
}

fn numbers(text: Str) -> List<Int> {
  text.words().list().map(word => word.to_int() else panic("a reach isn't a number"))
}
