import random
import ./exhaustive { count_answers }
import ./helpers { draft_of, pair_code, random_draft, sketch_of, swappable_code, the_pair }
import ./place { Place }
import ./tour

fn code_for(drawn: Sketch) -> Text { code_of(answer.of(draft_of(drawn)).seabed) }

test "a link that has been shared still leads to the same crabs" {
  expect code_for(the_pair()) == pair_code and crab_count(pair_code) == 2
  expect open(pair_code) == tour.levels[0].seabed
}

test "a draft's code opens just if it's fair, and then has the answer that was drawn" {
  set_time_limit(120s)
  var opened = 0
  for seed in 0..200 {
    drawn = answer.of(random_draft(seed))
    ground = open(code_of(drawn.seabed))
    expect (ground is not none) == (verdict.on(drawn) is :fair(_))
    solved = deduce.solve(ground else continue)?.solved else panic("it has an answer")
    expect solved.ranking == drawn.ranking and Set.of(solved.legs) == Set.of(drawn.legs)
    opened += 1
  }

  expect opened >= 10
}

test "the order in which legs and rings were drawn isn't in the code" {
  seed = each(0..20)
  var rng = random.new(seed), drawn = random_draft(seed).drawn
  code = code_for(drawn)
  rng.shuffle(edit drawn.legs)
  rng.shuffle(edit drawn.rings)
  expect code_for(drawn) == code
}

test "two answers that look the same to a player have the same code" {
  expect code_for(sketch_of(7, each("coral B2 D2, sky D4 B4", "sky D4 D2, coral B2 B4")))
    == swappable_code
}

test "the largest draft, with seven crabs of six legs on a grid 12 wide, has a short enough link" {
  crabs = [
    "coral I6 I12 C12 B6 L6 L9 L3",
    "kelp I4 B11 C4 L4 G2 K2 L7",
    "sky E3 L10 K3 A3 C1 G1 E1",
    "violet J10 F10 L12 H8 L8 J12 H12",
    "amber D7 J1 K7 D1 H11 D12 A4",
    "rose E5 E12 L5 I1 A5 A1 A9",
    "pearl C9 J2 H9 A11 F12 C11 A7",
  ]
  rings = "B5 B8 C3 C6 D2 D4 D10 D11 E8 E9 E10 E11 F4 F6 F7 F9 G3 G4 G5 G6 G10 H3 H5 H7 I9 I11 J3 J5 J7 K4 K6 K9"
  code = code_for(sketch_of(12, crabs.join(","), rings: rings))
  expect "?seabed=made-{code}".size == 206 and crab_count(code) == 7
  expect "?seabed={Place.homemade(code).link_id("🦀".repeat(20))}".size == 287
  expect open(code)?.feet.size == 42
}

test "a code that's cut short anywhere, or has more after it, doesn't open" {
  code = each(pair_code, code_of(tour.levels[11].seabed))
  expect open(code) is not none
  for size in 0..code.size { expect open(code[..size]) is none }
  expect open(code + each("-", "0", "2", "-2", " ", "é")) is none
}

test "an unfair seabed doesn't open" {
  expect open(swappable_code) is none
  expect open(pair_code.replace("s", "0")) is none
}

test "a seabed opens by one spelling alone" {
  expect open(pair_code.replace("2334", "3234")) is none
  expect open(pair_code.replace("C0", "C.")) is none
  expect open(pair_code.replace("S0", "SS")) is none
}

// The seabed of a sketch that needn't keep the workshop's rules. Its first crab has every ring.
fn unchecked(drawn: Sketch) -> Seabed {
  bodies = drawn.stands.map(it => {
    reaches = drawn.legs.filter(leg => leg.crab == it.crab).map(leg => leg.reach())
    Body { crab: it.crab, at: it.at, reaches: reaches.sorted() }
  })

  rings = drawn.rings.map(at => Ring { at, top: bodies[0].crab })
  Seabed.of(drawn.size, bodies, drawn.legs.map(leg => leg.foot), rings) else panic("it's no seabed")
}

test "a seabed that has one answer but breaks a limit doesn't open" {
  expect open(encode(unchecked(sketch_of(7, "coral A3 F3, sky C1 C5", rings: "C3")))) is not none
  (size, crabs, rings) = each(
    (6, "coral A3 F3, sky C1 C5", "C3"),
    (13, "coral A3 F3, sky C1 C5", "C3"),
    (7, "coral A3 F3", ""),
    (7, "coral A3 F3 A4, sky C1 C5", "C3"),
    (9, "coral A3 I3, sky C1 C5", "C3"),
    (9, "coral C3 H3 A1 C1 E1 A3 A5 C5, sky G1 G6", "G3"),
    (7, "coral A3 F3, sky B1 B5", "B3"),
    (7, "coral A3 F3 C1, sky D1 D5", "D3"),
  )

  ground = unchecked(sketch_of(size, crabs, rings: rings))
  expect deduce.solve(ground) is not none and open(encode(ground)) is none
}

test "whatever is done to a code, a seabed that opens has one answer" {
  set_time_limit(120s)
  codes = [0, 3, 4].map(i => code_of(tour.levels[i].seabed).into_bytes())
  var rng = random.new(1), opened = 0
  for turn in 0..4500 {
    code = codes[turn % codes.size]
    var mangled = copy code
    for _ in 0..=rng.below(2) {
      i = rng.below(code.size)
      mangled.swap(i, rng.below(code.size))
      if rng.below(3) == 0 { mangled[i] = "01289CSKPcskp-"[rng.below(14)] }
    }

    ground = open(mangled.utf8_lossy()) else continue
    expect count_answers(ground) == 1
    if mangled != code { opened += 1 }
  }

  expect opened > 0
}

test "any text can be tried as a code" (text: Text) { expect open(text) is none }
