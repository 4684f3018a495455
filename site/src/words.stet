// The sentences that tell the player how things stand.
import ./grid { Spot }
import ./play { Play }
import ./seabed { Crab }
import ./tangle { Refusal }

pub fn status(current: Play) -> Text {
  match current.notice {
    some(:refused(crab, foot, reason)) => refusal(crab, foot, reason)
    none => prompt(current)
  }
}

fn prompt(current: Play) -> Text {
  match current.selection {
    :nothing => "Choose a crab, and then the feet that you think are its own."
    :foot(foot) => "Whose foot is that at {foot.label()}? Choose a crab."
    :crab(crab) if current.attempt.seabed.feet.any(foot => current.is_in_reach(foot)) =>
      "{crab.label} could reach any of the numbered feet. Which are its own?"
    :crab(crab) => "{crab.label} can't take another foot. Choose one of its own to lift that leg."
  }
}

fn refusal(crab: Crab, foot: Spot, reason: Refusal) -> Text {
  match reason {
    :not_on_seabed => "There's no foot at {foot.label()}."
    :not_in_line =>
      "Legs are straight, and {foot.label()} isn't on a row, column or diagonal of {crab.label}'s."
    :blocked(by) =>
      "{crab.label} can't reach {foot.label()}, since a leg can't pass over what's at {by.label()}."
    :not_listed(reach) =>
      "{foot.label()} is {reach} steps away, and {crab.label} has no leg of that length."
    :used_up(reach) =>
      "{foot.label()} is {reach} steps away, and {crab.label} has no {reach} left. Lift one first."
  }
}
