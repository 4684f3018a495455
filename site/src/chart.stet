// Seabeds are written in the source as charts. A capital is the body of the crab that has that
// initial, a small letter is a ring with that crab on top, and `*` is a foot. A body's reaches
// follow a `|` on its row, with a list for each body from left to right.
//
//     . S . .  | 2
//     C c . *  | 3
//     . * . .
//     . . . .
import ./grid { Spot }
import ./seabed { Body, Crab, Ring, Seabed }

// Charts never come from a player, so a faulty one panics.
pub fn parse(chart: Str) -> Seabed {
  rows = chart.lines()
  var bodies = List<Body>(), feet = List<Spot>(), rings = List<Ring>()
  for y, row in rows {
    var parts = row.split('|').list()
    cells = parts.remove(0)
    for x, cell in cells.words().list() {
      at = Spot { x, y }
      match cell[0] {
        '.' => {}
        '*' => feet.push(at)
        'a'..='z' => rings.push(Ring { at, top: crab_named(cell) })
        else => bodies.push(Body { crab: crab_named(cell), at, reaches: numbers(parts.remove(0)) })
      }
    }
  }

  bodies.sort_by(body => Int(body.crab))
  Seabed.of(rows.size, bodies, feet, rings) else panic("the chart isn't a seabed")
}

// The way to add a seabed to the source is to generate one and print it with this.
pub fn format(ground: Seabed) -> Text {
  rows = List.filled_by(ground.size, y => {
    cells = List.filled_by(ground.size, x => ground.symbol_at(Spot { x, y }, foot: "*", sand: "."))
    bodies = ground.bodies.filter(body => body.at.y == y).sorted_by(body => body.at.x)
    lists = bodies.map(body => "  | " + body.reaches.map(reach => "{reach}").join(" "))
    cells.join(" ") + lists.join("")
  })

  rows.join("\n")
}

fn crab_named(initial: Str) -> Crab {
  Crab.all.first_where(crab => crab.name.starts_with(initial.lower_ascii()))
    else panic("no crab has this initial")
}

fn numbers(text: Str) -> List<Int> {
  text.words().list().map(word => word.to_int() else panic("a reach isn't a number"))
}
