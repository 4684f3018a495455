// How the crabs stilt apart. A pose depends only on the time, so nothing is kept between frames.
import math { pi, tau }
import ./point { Joints, Point }
import ./seabed { Crab }
import ./tangle { Tangle }

// These are in seconds.
const first_pause = 0.7
const pause_between_crabs = 0.7
const time_to_stand = 0.6

const speed = 140.0
const stride = 130.0
const widest_stance = 170.0

// A foot spends this share of each stride in the air.
const swing = 0.4

// A foot goes from `start` to a `stance` round the body, and its steps lag by `phase` of a stride.
data Stilt { start: Point, stance: Point, phase: F64 }

pub type Walker {
  pub readonly crab: Crab,
  hip: Point,
  stilts: List<Stilt>,
  heading: F64,
  journey: F64,
  height: F64,
  delay: F64,
}

// `body` and `legs` are where they're seen, in the air. The rest is on the sand.
pub data Pose {
  body: Point,
  legs: List<Joints>,
  below_body: Point,
  below_feet: List<Point>,
  prints: List<Point>,
}

// The tallest crab is first, since nobody is standing over it.
pub fn plan(attempt: Tangle) -> List<Walker> {
  bodies = attempt.seabed.bodies.sorted_by(body => attempt.rank_of(body.crab))
  hips = bodies.map(body => point.of(body.at))
  count = F64(hips.size)
  middle = Point { x: hips.sum(it => it.x) / count, y: hips.sum(it => it.y) / count }
  headings = fan_out(middle, hips)
  List.filled_by(bodies.size, rank => {
    (crab, hip) = (bodies[rank].crab, hips[rank])
    feet = attempt.legs.filter(leg => leg.crab == crab).map(leg => point.of(leg.foot))
    Walker {
      crab,
      hip,
      stilts: stilts_for(hip, feet),
      heading: headings[rank],
      journey: distance_out_of_sight(hip, headings[rank], attempt.seabed.size),
      height: 75.0 - 50.0 * F64(rank) / count,
      delay: first_pause + pause_between_crabs * F64(rank),
    }
  })
}

// An angle for each point. They're evenly spaced, and as near as that allows to its own direction.
fn fan_out(center: Point, points: [Point]) -> List<F64> {
  angles = points.map(it => center.angle_to(it))
  count = F64(angles.size)
  var even = List.filled(angles.size, 0.0)
  for turn, i in angles.sorted_indexes((a, b) => a < b) {
    even[i] = angles.sum() / count + (F64(turn) - (count - 1.0) / 2.0) * tau / count
  }

  even
}

fn stilts_for(hip: Point, feet: [Point]) -> List<Stilt> {
  angles = fan_out(hip, feet)
  List.filled_by(feet.size, i => {
    stance = hip.moved(angles[i], min(hip.distance_to(feet[i]), widest_stance))
    Stilt { start: feet[i], stance, phase: 0.8 * F64(i) / F64(feet.size) }
  })
}

fn distance_out_of_sight(hip: Point, heading: F64, size: Int) -> F64 {
  clearance = point.named_margin + widest_stance + stride
  far_side = F64(size - 1) * point.step_length + clearance
  var distance = 0.0
  loop {
    at = hip.moved(heading, distance)
    if not (-clearance < at.x < far_side and -clearance < at.y < far_side) { return distance }
    distance += 10.0
  }
}

// The seconds until every crab has left.
pub fn duration(walkers: [Walker]) -> F64 {
  walkers.map(it => it.delay + time_to_stand + it.journey / speed).max() else 0.0
}

pub fn Walker.pose(self, seconds: F64) -> Pose {
  standing = ease((seconds - @delay) / time_to_stand)
  distance = ((seconds - @delay - time_to_stand) * speed).clamp(0.0, @journey)
  below_body = @hip.moved(@heading, distance)
  body = below_body.raised(@height * standing + 4.0 * (distance / stride * 2.0 * tau).sin())
  var pose = Pose { body, legs: [], below_body, below_feet: [], prints: [] }
  for stilt in @stilts {
    strides = max(distance / stride - stilt.phase, 0.0)
    taken = strides.floor().to_int_clamped()
    share = ease((strides - F64(taken)) / swing)
    below_foot = @footfall(stilt, taken).toward(@footfall(stilt, taken + 1), share)
    pose.legs.push(arch(body, below_foot.raised(34.0 * (share * pi).sin()), standing))
    pose.below_feet.push(below_foot)
    for step in 0..=taken { pose.prints.push(@footfall(stilt, step)) }
  }

  pose
}

fn Walker.footfall(self, stilt: Stilt, step: Int) -> Point {
  if step == 0 { return stilt.start }

  // A foot lands as far ahead of its stance as it will be behind when it's next lifted.
  stilt.stance.moved(@heading, (F64(step) + stilt.phase - (1.0 - swing) / 2.0) * stride)
}

fn arch(hip: Point, foot: Point, bend: F64) -> Joints {
  straight = point.straight_leg(hip, foot)
  Joints {
    ..straight,
    knee: straight.knee.raised(62.0 * bend),
    ankle: straight.ankle.raised(52.0 * bend),
  }
}

// Goes smoothly from 0 to 1 as its argument does, and stays level outside that.
fn ease(share: F64) -> F64 { (1.0 - (share.clamp(0.0, 1.0) * pi).cos()) / 2.0 }
