// The sentences that tell the player how things stand.
import ./circles
import ./deduce { Rival, Step }
import ./grid { Spot }
import ./judge { Crossing }
import ./play { Play }
import ./seabed { Crab }
import ./tangle { Refusal, Tangle }

pub fn status(current: Play) -> Text {
  match current.notice {
    some(:refused(crab, foot, reason)) => refusal(crab, foot, reason)
    some(:hint(:lift(leg))) => "The foot at {leg.foot.label()} isn't {leg.crab.label}'s."
    some(:hint(:place(step))) => explain(step, current.attempt)
    some(:hint(:raise(crossing))) => ask_to_raise(crossing)
    none => what_is_left(current.attempt) else prompt(current)
  }
}

// Points out a circle, or says what's left to do once every foot has an owner.
fn what_is_left(attempt: Tangle) -> Text? {
  rings = attempt.seabed.rings
  crossings = judge.crossings(attempt.legs, rings)
  if not circles.find_all(crossings).is_empty() {
    return "No ranking can satisfy the circled rings. One of the legs through them has the wrong foot."
  }

  if attempt.legs.size < attempt.seabed.feet.size { return none }
  if judge.is_solved(attempt) { return "Every leg is accounted for." }
  if rings.first_where(it => judge.ring_state(attempt, it) == :uncrossed) is some(ring) {
    return "Every foot is taken, but {ring.top.label} crosses nobody at {ring.at.label()}. Some feet have to change owners."
  }

  wrong = try crossings.first_where(it => not judge.is_taller(attempt.ranking, it.over, it.under))
  "Now for the heights. {ask_to_raise(wrong)}"
}

fn ask_to_raise(it: Crossing) -> Text {
  "The ring at {it.at.label()} says that {it.over.label} is taller than {it.under.label}, so change the ranking."
}

fn explain(step: Step, attempt: Tangle) -> Text {
  (name, foot) = (step.leg.crab.label, step.leg.foot.label())
  if not step.rivals.is_empty() {
    return "{step.rivals.map(rule_out).join(" ")} That leaves {foot} to {name}."
  }

  match step.need {
    :over(ring) =>
      "{name} has to pass through its ring at {ring.at.label()}, and that leads to {foot}."
    :under(ring) => "Someone has to pass under {ring.top.label} at {ring.at.label()}. Only {name} can, on the way to {foot}."
    :owner(_) => "Only {name} has a leg left that reaches {foot}."
    :reach(crab, steps) if attempt.spare(crab, steps) == 1 =>
      "{name} needs a leg of {steps}, and {foot} is the only free foot that fits."
    :reach(_, steps) =>
      "{name} has only just enough free feet for its legs of {steps}, and {foot} is one of them."
  }
}

fn rule_out(rival: Rival) -> Text {
  crabs = rival.circle.map(it => "{it.over.label} over ").join("") + rival.circle[0].over.label
  rings = rival.circle.map(it => it.at.label()).join(", ")
  "If {rival.leg.crab.label} took {rival.leg.foot.label()}, that would put {crabs} ({rings})."
}

fn prompt(current: Play) -> Text {
  match current.selection {
    :nothing => "Choose a crab, and then the feet that you think are its own."
    :foot(foot) => "Whose foot is that at {foot.label()}? Choose a crab."
    :crab(crab) if current.attempt.seabed.feet.any(foot => current.is_in_reach(foot)) =>
      "{crab.label} could reach any of the numbered feet. Which are its own?"
    :crab(crab) => "{crab.label} can't take another foot. Choose one of its own to lift that leg."
  }
}

fn refusal(crab: Crab, foot: Spot, reason: Refusal) -> Text {
  match reason {
    :not_on_seabed => "There's no foot at {foot.label()}."
    :not_in_line =>
      "Legs are straight, and {foot.label()} isn't on a row, column or diagonal of {crab.label}'s."
    :blocked(by) =>
      "{crab.label} can't reach {foot.label()}, since a leg can't pass over what's at {by.label()}."
    :not_listed(reach) =>
      "{foot.label()} is {reach} steps away, and {crab.label} has no leg of that length."
    :used_up(reach) =>
      "{foot.label()} is {reach} steps away, and {crab.label} has no {reach} left. Lift one first."
  }
}
