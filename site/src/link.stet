// A homemade seabed's address holds all of it, as a code. First come the spots in reading order:
// 0 is sand, 1 is a foot, a capital is the body of the crab that has that initial, and a small
// letter is its ring. Then come the lists, each after a dash, in the order of the table of crabs.
//
// Links are shared and games are saved by their codes, so a code has to go on meaning what it does.
import ./answer
import ./deduce
import ./draft { Draft }
import ./grid { Spot }
import ./judge
import ./seabed { Body, Crab, Leg, Ring, Seabed }
import ./sketch { Sketch }
import ./tangle { Tangle }
import ./verdict

// This leaves room for a title and the rest of a link, which is under 300 characters after the
// site's address. A dot in a link ends its title.
pub type Code = Text where it.size <= 200 and not it.has('.')

// It's given only what a player sees, so it can't give the answer away.
pub fn code_of(ground: Seabed) -> Code {
  claim if open(result) is some(opened) { opened == ground }

  code = encode(ground)
  if decode(code) != ground { panic("the code doesn't read back as its seabed") }
  code
}

// Returns none unless the workshop could have given this very code.
pub fn open(code: Str) -> Seabed? {
  claim if result is some(ground) {
    judge.has_one_answer(ground) and keeps_limits(ground) and encode(ground) == code
  }

  ground = try decode(code)
  if encode(ground) != code or verdict.is_too_bare(ground) { return none }
  solution = try deduce.solve(ground)
  if answer.as_draft(solution.solved) is none { return none }
  ground
}

spec fn keeps_limits(ground: Seabed) -> Bool {
  ground.bodies.size >= 2
    and ground.bodies.all(body => not body.reaches.is_empty())
    and any solved: Tangle, drawn: Sketch {
      judge.is_answer(solved, ground) and answer.is_drawn_by(solved, drawn) and drawn.is_lawful()
    }
}

// Whoever opens a fair draft's link can finish it only with the legs and the ranking that were
// drawn.
pub proof fn link_has_the_drawn_answer(made: Draft, finished: Tangle) {
  claim if answer.of(made) returns drawn and verdict.on(drawn) returns :fair(_) {
    if code_of(drawn.seabed) returns code and open(code) returns opened {
      if opened is some(ground) and judge.is_answer(finished, ground) {
        finished.ranking == made.drawn.stands.map(it => it.crab)
          and every leg: Leg { finished.legs.has(leg) == made.drawn.legs.has(leg) }
      }
    }
  }
}

// There's a list for each crab. This is quick, since it doesn't check the code.
pub fn crab_count(code: Str) -> Int { code.bytes.count(it => it == '-') }

fn encode(ground: Seabed) -> Text {
  cells = grid.all_spots(ground.size).map(at => ground.symbol_at(at, foot: "1", sand: "0"))
  lists = ground.bodies.map(body => "-" + body.reaches.map(reach => "{reach}").join(""))
  cells.join("") + lists.join("")
}

// This passes over what it doesn't know, which `open` then finds by writing the seabed out again.
fn decode(code: Str) -> Seabed? {
  var lists = code.split('-').list()
  cells = lists.remove(0)
  size = try width_of(cells.size)
  spots = grid.all_spots(size)
  var bodies = List<Body>(), feet = List<Spot>(), rings = List<Ring>()
  for crab in Crab.all {
    i = cells.bytes.find(crab.label[0]) else continue
    digits = try lists.get(bodies.size)
    if digits.size > sketch.max_legs { return none }
    reaches = digits.bytes.filter_map(digit => digit.to_digit(10).map(it => Int(it)))
    bodies.push(Body { crab, at: spots[i], reaches: reaches.sorted() })
  }

  for i, at in spots {
    if cells[i] == '1' { feet.push(at) }
    if Crab.all.first_where(it => it.name[0] == cells[i]) is some(top) {
      rings.push(Ring { at, top })
    }
  }

  Seabed.of(size, bodies, feet, rings)
}

fn width_of(spot_count: Int) -> Int? {
  for size in sketch.min_size..=sketch.max_size {
    if size * size == spot_count { return size }
  }

  none
}
