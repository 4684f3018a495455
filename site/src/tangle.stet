// A player's answer so far: which feet have been given to which crabs, and who stands over whom.
import ./grid { Spot }
import ./seabed { Body, Crab, Leg, Seabed }

// `ranking` begins with the tallest crab.
pub type Tangle {
  pub readonly seabed: Seabed,
  pub readonly legs: List<Leg>,
  pub readonly ranking: List<Crab>,
}
  // No foot has two owners.
  claim every later in 0..@legs.size {
    every earlier in 0..later { @legs[earlier].foot != @legs[later].foot }
  }
  // No crab has more legs of a reach than its list gives it.
  claim every crab: Crab {
    every reach: Int {
      count_legs(@legs, crab, reach) <= @seabed.listed(crab, reach)
    }
  }
  claim every leg in @legs { is_sound(leg, @seabed) }
  claim is_permutation(@ranking, @seabed.crabs())
  claim @ranking.all_distinct(crab => crab)
  claim every method { @seabed == old @seabed }

// A leg runs straight from its own crab's body to a foot, and over no other body or foot.
spec fn is_sound(leg: Leg, ground: Seabed) -> Bool {
  ground.bodies.any(body => body.crab == leg.crab and body.at == leg.hip)
    and ground.feet.has(leg.foot)
    and grid.are_in_line(leg.hip, leg.foot)
    and ground.obstacle(leg) is none
}

pub fn count_legs(legs: [Leg], crab: Crab, reach: Int) -> Int {
  claim result == legs.filter(leg => leg.crab == crab).map(leg => leg.reach()).count_of(reach)

  legs.count(leg => leg.crab == crab and leg.reach() == reach)
}

// Why a crab can't have a foot.
pub type Refusal =
  | not_on_seabed
  | not_in_line
  | blocked(by: Spot)
  | not_listed(reach: Int)
  | used_up(reach: Int)

pub fn Tangle.new(take ground: Seabed) -> Tangle {
  claim result.seabed == ground and result.legs.is_empty() and result.ranking == ground.crabs()

  Tangle { ranking: ground.crabs(), seabed: ground, legs: [] }
}

pub fn Tangle.owner(self, foot: Spot) -> Crab? {
  claim (result is none) == @legs.all(leg => leg.foot != foot)
  claim every crab: Crab {
    (result == crab) == @legs.any(leg => leg.crab == crab and leg.foot == foot)
  }

  @legs.first_where(leg => leg.foot == foot)?.crab
}

// How many legs of this reach the crab has yet to place.
pub fn Tangle.spare(self, crab: Crab, reach: Int) -> Int {
  @seabed.listed(crab, reach) - count_legs(@legs, crab, reach)
}

pub fn Tangle.has_all_legs(self, crab: Crab) -> Bool {
  @seabed.body_of(crab)?.reaches.size == @legs.count(leg => leg.crab == crab)
}

// Returns none if the crab could put another leg on this foot, whoever has it now.
pub fn Tangle.refusal(self, crab: Crab, foot: Spot) -> Refusal? {
  // A leg that keeps the rules is never refused.
  claim (result is none) == @allows(crab, foot)
  claim if result is some(reason) and @seabed.body_of(crab) is some(own) {
    @is_true_of(reason, own.leg_to(foot))
  }

  body = @seabed.body_of(crab) else return :not_on_seabed
  leg = body.leg_to(foot)
  if not @seabed.feet.has(foot) { return :not_on_seabed }
  if not grid.are_in_line(body.at, foot) { return :not_in_line }
  if @seabed.obstacle(leg) is some(spot) { return :blocked(spot) }
  if @seabed.listed(crab, leg.reach()) == 0 { return :not_listed(leg.reach()) }
  if @spare(crab, leg.reach()) == 0 { return :used_up(leg.reach()) }
  none
}

pub spec fn Tangle.allows(self, crab: Crab, foot: Spot) -> Bool {
  @seabed.body_of(crab) is some(body) and @has_room_for(body.leg_to(foot))
}

spec fn Tangle.has_room_for(self, leg: Leg) -> Bool {
  is_sound(leg, @seabed)
    and count_legs(@legs, leg.crab, leg.reach()) < @seabed.listed(leg.crab, leg.reach())
}

spec fn Tangle.is_true_of(self, reason: Refusal, leg: Leg) -> Bool {
  listed = @seabed.listed(leg.crab, leg.reach())
  match reason {
    :not_on_seabed => not @seabed.feet.has(leg.foot)
    :not_in_line => not grid.are_in_line(leg.hip, leg.foot)
    :blocked(by) =>
      leg.passes(by) and (@seabed.feet.has(by) or @seabed.bodies.any(it => it.at == by))
    :not_listed(reach) => reach == leg.reach() and listed == 0
    :used_up(reach) =>
      reach == leg.reach() and listed > 0 and count_legs(@legs, leg.crab, reach) == listed
  }
}

// Gives a foot to a crab, taking it from any other that had it.
pub fn Tangle.assign(edit self, crab: Crab, foot: Spot) {
  claim fails == ((old self).refusal(crab, foot) is not none)
  claim if fails { identical(self, old self) }
  claim if succeeds { @legs.any(leg => leg.crab == crab and leg.foot == foot) }
  claim every leg in old @legs { leg.foot == foot or @legs.has(leg) }
  claim @ranking == old @ranking

  // It adds just the one leg.
  claim if succeeds {
    @seabed.body_of(crab) is some(body)
      and @legs == (old @legs).filter(leg => leg.foot != foot) + [Leg { crab, hip: body.at, foot }]
  }

  if @refusal(crab, foot) is some(reason) { fail reason }
  leg = @seabed.body_of(crab)?.leg_to(foot) else fail Refusal.not_on_seabed
  @release(foot)
  @legs.push(leg)
}

pub fn Tangle.release(edit self, foot: Spot) {
  claim @legs == (old @legs).filter(leg => leg.foot != foot)
  claim @ranking == old @ranking
  claim every crab: Crab, reach: Int {
    count_legs(@legs, crab, reach) <= count_legs(old @legs, crab, reach)
  }

  @legs.retain(leg => leg.foot != foot)
}

// Moves the crab at one place in the ranking to another, and leaves the rest in order.
pub fn Tangle.move_rank(edit self, from: Size, to: Size) {
  require from < @ranking.size and to < @ranking.size
  claim @ranking[to] == (old @ranking)[from]
  claim @ranking.without(to) == (old @ranking).without(from)
  claim @legs == old @legs

  crab = @ranking.remove(from)
  @ranking.insert(to, crab)
}

// A crab that the list leaves out ends up below the rest.
pub fn Tangle.rank_as(edit self, ranking: [Crab]) {
  spec is_whole = is_permutation(ranking, (old @seabed).crabs())
  claim @legs == old @legs
  claim if is_whole { @ranking == ranking }

  prove if is_whole {
    ranking.all_distinct(it => it) and ranking.size == @ranking.size
  }

  for left, crab in reverse ranking {
    invariant if is_whole {
      every i in left..ranking.size { @ranking.get(i - left) == ranking[i] }
    }

    if @ranking.find(crab) is some(from) { @move_rank(from, 0) }
  }
}

// 0 is the place of the tallest crab.
pub fn Tangle.rank_of(self, crab: Crab) -> Int {
  claim if @ranking.has(crab) {
    @ranking[result] == crab and not @ranking[..result].has(crab)
  } else {
    result == @ranking.size
  }

  @ranking.find(crab) else @ranking.size
}

// The order in which to draw the legs, so that a taller crab is on top wherever two of them cross.
pub fn Tangle.legs_from_lowest(self) -> List<Leg> {
  claim is_permutation(result, @legs)
  claim every upper in 0..result.size {
    every lower in 0..upper { @rank_of(result[upper].crab) <= @rank_of(result[lower].crab) }
  }

  @legs.sorted_by(leg => -@rank_of(leg.crab))
}

// One number on a crab's list.
pub data Slot { reach: Int, is_filled: Bool }

pub fn Tangle.slots(self, body: Body) -> List<Slot> {
  claim result.map(slot => slot.reach) == body.reaches

  // The second 3 on a shell is filled once the crab has two legs of 3, and so on.
  claim every i, slot in result {
    slot.is_filled
      == (count_legs(@legs, body.crab, slot.reach) >= body.reaches[..i + 1].count_of(slot.reach))
  }

  List.filled_by(body.reaches.size, i => {
    reach = body.reaches[i]
    earlier = body.reaches[..i].count(it => it == reach)
    Slot { reach, is_filled: earlier < count_legs(@legs, body.crab, reach) }
  })
}
