// Makes seabeds. It only proposes them: one is kept if the solver can finish it without a guess.
import random { Rng }
import ./answer
import ./deduce
import ./grid
import ./judge
import ./pile { Pile }
import ./seabed { Crab, Leg, Seabed }
import ./sketch { Stand }

// A trap is a set of feet that could change owners and still fit every list and every ring, if it
// weren't for the circle that this would make.
pub data Recipe { size: Int, crabs: Size, max_legs: Int, traps: Int }
  where 2 <= crabs <= Crab.all.size

const min_legs = 4
const tries_per_trap = 200
const longest_trade = 4

// A recipe and a seed always give the same seabed. This never ends if the recipe is too crowded.
pub fn generate(recipe: Recipe, seed: Int) -> Seabed {
  claim judge.has_one_answer(result)

  var rng = random.new(seed)
  loop {
    ground = propose(recipe, edit rng) else continue
    solution = deduce.solve(ground) else continue
    if solution.steps.count(step => not step.rivals.is_empty()) == recipe.traps { return ground }
  }
}

fn propose(recipe: Recipe, edit rng: Rng) -> Seabed? {
  // The answer is never the ranking that the player starts with.
  var ranking = Crab.all[..recipe.crabs].list()
  while ranking == Crab.all[..recipe.crabs] { rng.shuffle(edit ranking) }

  var heap = try pile.scatter(recipe.size, recipe.max_legs, ranking, edit rng)
  for _ in 0..recipe.traps { heap = try with_trap(heap, ranking, edit rng) }
  for rank in 1..ranking.size {
    heap = try with_link(heap, heap.stands[rank - 1], heap.stands[rank], edit rng)
  }

  for wanted in 1..=recipe.max_legs {
    for crab in ranking {
      if heap.leg_count(crab) < wanted { add_confusing_leg(edit heap, crab, edit rng) }
    }
  }

  if ranking.any(crab => heap.leg_count(crab) < min_legs) { return none }
  answer.hide_legs(heap.as_sketch())
}

// Adds a trade, and has two shorter crabs cross in the path of one of its false legs.
fn with_trap(heap: Pile, ranking: [Crab], edit rng: Rng) -> Pile? {
  for _ in 0..tries_per_trap {
    traded = with_trade(heap, edit rng) else continue
    for decoy in traded.decoys[heap.decoys.size..] {
      shorter = traded.stands[(try ranking.find(decoy.crab)) + 1..]
      for at in grid.all_spots(heap.size).filter(it => decoy.passes(it)) {
        [.., over, under] = shorter.filter(it => grid.are_in_line(it.at, at)) else continue
        if traded.with_crossing(at, over.crab, under.crab, edit rng) is some(done) { return done }
      }
    }
  }

  none
}

// Goes from a leg to a rival for its foot, and on to another leg of the rival's crab and reach. If
// that comes round to where it began, each crab on the way could take the foot of the one before.
fn with_trade(heap: Pile, edit rng: Rng) -> Pile? {
  first = try rng.choice(heap.lanes)
  var legs: List<Leg> = [first], decoys = List<Leg>()
  for at in 0..longest_trade {
    rivals = heap.lanes.filter(it => it.foot == legs[at].foot and it != legs[at])
    if rivals.first_where(it => fills_same_slot(it, first)) is some(last) {
      return heap.with_swappable(legs, decoys + [last])
    }

    decoy = try rng.choice(rivals)
    legs.push(try rng.choice(heap.lanes.filter(it => fills_same_slot(it, decoy) and it != decoy)))
    decoys.push(decoy)
  }

  none
}

fn fills_same_slot(leg: Leg, other: Leg) -> Bool {
  leg.crab == other.crab and leg.reach() == other.reach()
}

// Each crab has to cross the next one down at a ring, or the ranking couldn't be known.
fn with_link(heap: Pile, over: Stand, under: Stand, edit rng: Rng) -> Pile? {
  for ring in heap.rings.filter(it => it.top == over.crab) {
    if heap.legs.any(leg => leg.crab == under.crab and leg.goes_under(ring)) { return heap }
  }

  var spots = grid.all_spots(heap.size)
  spots.retain(it => grid.are_in_line(over.at, it) and grid.are_in_line(under.at, it))
  rng.shuffle(edit spots)
  for at in spots {
    if heap.with_crossing(at, over.crab, under.crab, edit rng) is some(linked) { return linked }
  }

  none
}

fn add_confusing_leg(edit heap: Pile, crab: Crab, edit rng: Rng) {
  var choices = heap.lanes.filter(it => it.crab == crab and heap.has_room_for(it))
  rng.shuffle(edit choices)
  if choices.max_by(leg => confusion(heap, leg)) is some(leg) { _ = heap.add(leg) }
}

// Scores a new leg by the false ones that it would allow, now or once more legs have been added.
// Long legs and varied lists look better, so those count too.
fn confusion(heap: Pile, leg: Leg) -> Int {
  rivals = heap.lanes.filter(it => it.foot == leg.foot and it != leg)
  listed_rivals = rivals.count(rival => heap.legs.any(it => fills_same_slot(it, rival)))
  other_feet = heap.lanes.count(lane => {
    fills_same_slot(lane, leg) and heap.legs.any(it => it.foot == lane.foot and it != lane)
  })

  repeats = heap.legs.count(it => fills_same_slot(it, leg))
  novelty = if repeats == 0 { 4 * other_feet } else { -2 * repeats }
  rivals.size + 3 * listed_rivals + novelty + 2 * min(leg.reach(), 4)
}
