// Finds crossings that no ranking can satisfy, such as Coral over Sky, Sky over Kelp, and Kelp over
// Coral.
import ./judge { Crossing }
import ./seabed { Crab }

// Each crossing's lower crab is the upper one of the next.
spec fn is_chain(chain: [Crossing], crossings: [Crossing]) -> Bool {
  chain.size > 0
    and chain.all(it => crossings.has(it))
    and every i in 1..chain.size { chain[i - 1].under == chain[i].over }
}

spec fn is_circle(chain: [Crossing], crossings: [Crossing]) -> Bool {
  is_chain(chain, crossings) and chain[chain.size - 1].under == chain[0].over
}

// Returns enough circles to show every crossing that's part of one.
pub fn find_all(crossings: [Crossing]) -> List<List<Crossing>> {
  claim every circle in result { is_circle(circle, crossings) }
  claim every crossing in crossings {
    if begins_a_circle(crossing, crossings) { result.any(circle => circle.has(crossing)) }
  }

  var found = List<List<Crossing>>()
  for crossing in crossings {
    if found.any(circle => circle.has(crossing)) { continue }
    if circle_from(crossing, crossings) is some(circle) { found.push(circle) }
  }

  found
}

spec fn begins_a_circle(first: Crossing, crossings: [Crossing]) -> Bool {
  any circle: List<Crossing> { is_circle(circle, crossings) and circle[0] == first }
}

// The shortest circle that begins with this crossing.
pub fn circle_from(first: Crossing, crossings: [Crossing]) -> List<Crossing>? {
  require crossings.has(first)
  claim if result is some(circle) { is_circle(circle, crossings) and circle[0] == first }
  claim if result is none { not begins_a_circle(first, crossings) }

  chains = chains_from(first, crossings)

  // No crossing leads out of the crabs that were reached, so no chain does either.
  prove every chain: List<Crossing> {
    if is_chain(chain, crossings) and chain[0] == first { chains.has(chain[chain.size - 1].under) }
  }

  chains.get(first.over)
}

// For each crab that a chain from this crossing leads down to, the shortest such chain.
fn chains_from(first: Crossing, crossings: [Crossing]) -> Map<Crab, List<Crossing>> {
  require crossings.has(first)
  claim result.has(first.under)
  claim every it in crossings {
    if result.has(it.over) { result.has(it.under) }
  }

  claim every crab, chain in result {
    is_chain(chain, crossings) and chain[0] == first and chain[chain.size - 1].under == crab
  }

  var chains = Map<Crab, List<Crossing>>()
  chains[first.under] = [first]
  loop {
    onward = crossings.filter(it => chains.has(it.over) and not chains.has(it.under))
    next = onward.min_by(it => chains[it.over].size) else return chains
    chains[next.under] = chains[next.over] + [next]
  }
}

// A circle is never a false alarm: however the crabs are ranked, one of its crossings is wrong.
pub proof fn no_ranking_fits(circle: [Crossing], crossings: [Crossing], ranking: [Crab]) {
  require is_circle(circle, crossings)
  claim circle.any(it => not judge.is_taller(ranking, it.over, it.under))

  if circle.all(it => judge.is_taller(ranking, it.over, it.under)) {
    descends(circle, crossings, ranking, circle.size - 1)
  }
}

proof fn descends(chain: [Crossing], crossings: [Crossing], ranking: [Crab], at: Int) {
  require is_chain(chain, crossings) and 0 <= at < chain.size
  require chain.all(it => judge.is_taller(ranking, it.over, it.under))
  claim judge.is_taller(ranking, chain[0].over, chain[at].under)

  if at > 0 { descends(chain, crossings, ranking, at - 1) }
}
