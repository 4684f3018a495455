// What's drawn the same on the player's board and on the maker's.
import ./art { Emblem, Limb }
import ./judge { Crossing }
import ./point
import ./seabed { Crab, Leg }
import ./tangle { Tangle }

// While there's a circle, the legs that have no part in it are paler.
pub view Legs(attempt: Tangle, blamed: [Crossing] = []) {
  for leg in attempt.legs key leg { <path class="shadow" d={line_of(leg)}/> }
  for leg in attempt.legs_from_lowest() key leg {
    hip = point.of(leg.hip)
    <g
      class="leg crab-{leg.crab.name}"
      class.innocent={not blamed.is_empty() and not blamed.any(it => it.involves(leg))}
      id="leg-{leg.foot.label()}"
      style.transform-origin="{hip.x}px {hip.y}px"
    >
      <Limb joints={point.straight_leg(hip, point.of(leg.foot))}/>
    </g>
  }
}

pub fn line_of(leg: Leg) -> Text { point.path([point.of(leg.hip), point.of(leg.foot)]) }

// A foot that has an owner.
pub view Sock(crab: Crab) {
  <g class="crab-{crab.name}">
    <circle class="sock" r="12"/>
    <g transform="scale(0.7)"><Emblem crab={crab}/></g>
  </g>
}

// A ring's outline.
pub view Band(is_thin: Bool = false) {
  <circle class="rim" class.thin={is_thin} r="19"/>
  <circle class="band" class.thin={is_thin} r="19"/>
}
