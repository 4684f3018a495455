// The parts of a crab. Each takes its colors from a `crab-…` class on something round it.
import ./point { Joints, Point }
import ./seabed { Crab }
import ./tangle { Slot }

// Each crab has a shape as well as a color, for people who can't tell the colors apart.
table emblem_path(crab: Crab) -> Str {
  :coral  => "M0-9 9 7H-9Z"
  :sky    => "M-8 0a8 8 0 1 0 16 0a8 8 0 1 0-16 0Z"
  :kelp   => "M-7-7H7V7H-7Z"
  :amber  => "M0-10 3-4 10-3 5 2 6 9 0 5.5-6 9-5 2-10-3-3-4Z"
  :violet => "M0-10 8 0 0 10-8 0Z"
  :rose   => "M0 9C-15-1-7-13 0-4C7-13 15-1 0 9Z"
  :pearl  => "M-3-9H3V-3H9V3H3V9H-3V3H-9V-3H-3Z"
}

const shell_path =
  "M0-33C13-33 22-29 28-21L35-21 33-13 40-8 36-2 41 6 35 10 36 19 29 21C22 31 11 34 0 34"
    + "C-11 34-22 31-29 21L-36 19-35 10-41 6-36-2-40-8-33-13-35-21-28-21C-22-29-13-33 0-33Z"

pub view Emblem(crab: Crab) { <path class="emblem" d={emblem_path(crab)}/> }

pub view Shell(crab: Crab, slots: [Slot] = []) {
  <g class="shell">
    for side in [-1, 1] {
      <g transform="scale({side} 1)">
        <g class="claw">
          <path d="M28-12 43-21 46-15 32-4Z"/>
          <path d="M42-16C34-22 36-34 42-38L45-27 53-34C57-26 53-14 42-16Z"/>
        </g>
        <path d="M8-28 11-40H17L15-27Z"/>
        <g class="eye">
          <circle cx="14" cy="-42" r="7"/><circle class="pupil" cx="13" cy="-41" r="3.2"/>
        </g>
      </g>
    }
    <path class="carapace" d={shell_path}/>
    <rect class="plate" x="-30" y="-18" width="60" height="46" rx="19"/>
    if slots.is_empty() {
      <g transform="translate(0 6) scale(1.6)"><Emblem crab={crab}/></g>
    } else {
      <g transform="translate(0 -25) scale(0.55)"><Emblem crab={crab}/></g>
      <ReachRow slots={slots[..slots.size.ceil_div(2)]} y={if slots.size == 1 { 13 } else { 3 }}/>
      <ReachRow slots={slots[slots.size.ceil_div(2)..]} y={22}/>
    }
  </g>
}

view ReachRow(slots: [Slot], y: Int) {
  spacing = if slots.size < 3 { 11 } else { 9 }

  for i, slot in slots key i {
    <text class="reach" class.filled={slot.is_filled} x={(2 * i + 1 - slots.size) * spacing} y={y}>
      "{slot.reach}"
    </text>
  }
}

// A crab seen from the front, with its feet at y = 0.
pub view Standing(crab: Crab, height: F64) {
  for i, spread in [-92.0, 92.0, -58.0, 58.0] key i {
    <Limb joints={point.stilt(spread, height)}/>
  }
  <g transform="translate(0 {-height})"><Shell crab={crab}/></g>
}

pub view Limb(joints: Joints) {
  <Segment from={joints.ankle} to={joints.foot} width={5}/>
  <Segment from={joints.knee} to={joints.ankle} width={8}/>
  <Segment from={joints.hip} to={joints.knee} width={11}/>
}

view Segment(from: Point, to: Point, width: Int) {
  line = point.path([from, to])

  <path class="outline" d={line} stroke-width={width + 4}/>
  <path class="flesh" d={line} stroke-width={width}/>
  <path class="speckles" d={line} stroke-width={width / 3}/>
}
