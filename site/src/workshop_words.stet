// The sentences that tell the maker how things stand.
import ./bench { Bench }
import ./grid { Spot }
import ./sketch { Fault, Sketch, max_legs, max_reach, max_size, min_reach, min_size }
import ./tangle { Tangle }
import ./titles
import ./verdict { Verdict }

pub fn status(current: Bench) -> Text {
  drawn = current.made.drawn
  if current.refusal is some(fault) { return refusal(fault, drawn) }
  match current.tool {
    :nothing if drawn.stands.is_empty() => "Choose a crab, and then a spot for it to stand on."
    :nothing => "Choose a crab to stand it or stretch its legs, or Ring to mark a crossing."
    :crab(crab) if drawn.stand_of(crab) is none => "Choose a spot for {crab.label} to stand on."
    :crab(crab) => "Choose a spot to stretch {crab.label}'s leg to, or its foot to lift a leg."
    :ring => "Choose a crossing to ring it, or a ring to remove it."
  }
}

pub fn sum_up(verdict: Verdict) -> Text {
  match verdict {
    :too_bare => "It needs two crabs, and a leg on every crab."
    :unsettled(feet) =>
      "Hints couldn't settle the marked feet: {feet.map(foot => foot.label()).join(", ")}."
    :open(upper, lower) =>
      "The rings leave the ranking open. {upper.label} and {lower.label} could go either way."
    :fair(0) => "It's fair. No hint needs heights."
    :fair(1) => "It's fair. One hint needs heights."
    :fair(count) => "It's fair. {count} hints need heights."
  }
}

// `drawn` is the draft as it still is, without the edit that was refused.
pub fn refusal(fault: Fault, drawn: Sketch) -> Text {
  match fault {
    :wrong_size => "The grid has to be {min_size} to {max_size} wide."
    :wrong_title(characters) =>
      "A title has up to {titles.max_characters} characters, and that one has {characters}."
    :off_grid(at) => "That would cut {name_at(at, drawn)} off the grid."
    :shared_spot(at) => "That spot is taken by {name_at(at, drawn)}."
    :two_bodies(crab) => "{crab.label} is already standing."
    :no_body(leg) => "{leg.crab.label} has to stand somewhere first."
    :not_in_line(leg) => "Legs are straight, and {leg.foot.label()} isn't on a row, column or diagonal of {leg.crab.label}'s."
    :wrong_reach(leg) => "{leg.foot.label()} is {leg.reach().with_noun("step")} away, and a leg is {min_reach} to {max_reach} steps long."
    :too_many_legs(crab) => "{crab.label} already has {max_legs} legs. Lift one first."
    :blocked(leg, by) => "{leg.crab.label}'s leg to {leg.foot.label()} would pass over {by.label()}, and no leg may pass over a body or a foot."
    :crowded(stand, by) => "{by.label()} would be right beside {stand.crab.label} at {stand.at.label()}, where no body or foot may stand."
    :ring_at_side(stand, ring) => "A ring at {ring.label()} would be right beside {stand.crab.label}, whose shell would hide it."
    :no_crossing(ring) => "A ring goes only where legs cross, and none do at {ring.label()}."
  }
}

// Such as "Sky's foot at C9", or just "C9" if nothing is there.
fn name_at(at: Spot, drawn: Sketch) -> Text {
  match drawn.piece_at(at) {
    some(:body(crab)) => "{crab.label} at {at.label()}"
    some(:foot(crab)) => "{crab.label}'s foot at {at.label()}"
    some(:ring) => "the ring at {at.label()}"
    none => at.label()
  }
}

// What a screen reader says of a spot.
pub fn describe(at: Spot, attempt: Tangle) -> Text {
  if attempt.seabed.bodies.first_where(it => it.at == at) is some(body) {
    reaches = body.reaches.map(reach => "{reach}").join(", ")
    return "{body.crab.label} at {at.label()} {if reaches.is_empty() { "has no legs" } else { "lists {reaches}" }}"
  }

  if attempt.owner(at) is some(crab) { return "{crab.label}'s foot at {at.label()}" }
  ring = attempt.seabed.rings.first_where(it => it.at == at) else return at.label()
  "{ring.top.label}'s ring at {at.label()}"
}
