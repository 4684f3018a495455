import ./chart
import ./exhaustive { count_answers }
import ./helpers { two_crabs, without_rings }

const small = Recipe { size: 9, crabs: 4, max_legs: 4, traps: 0 }

test "the slow solver can count more answers than one" {
  expect count_answers(two_crabs()) == 1
  expect count_answers(without_rings(two_crabs())) == 2
}

test "a generated seabed has exactly one answer" {
  for seed in 0..10 {
    expect count_answers(generate(small, seed)) == 1
    expect count_answers(generate(Recipe { size: 10, crabs: 5, max_legs: 6, traps: 1 }, seed)) == 1
  }
}

test "a seed repeats its seabed, and another seed doesn't" {
  expect generate(small, 7) == generate(small, 7)
  expect generate(small, 7) != generate(small, 8)
}

test "a seabed reads back from its chart" {
  ground = generate(small, each(0..10))
  expect chart.parse(chart.format(ground)) == ground
}
