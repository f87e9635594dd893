// Takes a whole test. `stock` has the number of passages at each level, and `passes` is given the
// level and the number of passages so far.
fn sit(stock: [Int], passes: fn(Size, Size) -> Bool) -> List<Outcome> {
  var outcomes = List<Outcome>(), left = copy stock
  while next_level(outcomes, outcomes.last(), left.map(count => count > 0)) is some(level) {
    left[level] -= 1
    outcomes.push(Outcome { level, passed: passes(level, outcomes.size) })
  }

  outcomes
}

fn levels(outcomes: [Outcome]) -> List<Int> { outcomes.map(outcome => Int(outcome.level)) }

fn range(outcomes: [Outcome], level_count: Size) -> (Int, Int) {
  placement = place(outcomes, level_count)
  (placement.low(), placement.high())
}

const plenty = [9, 9, 9, 9, 9, 9]

test "a test starts in the middle, and ends when the boundary has been tried twice" {
  expect levels(sit(plenty, (level, _) => level <= 2)) == [2, 3, 2, 3]
  expect levels(sit(plenty, (level, _) => level <= 0)) == [2, 1, 0, 1, 0]
  expect levels(sit(plenty, (_, _) => true)) == [2, 3, 4, 5, 5]
  expect levels(sit(plenty, (_, _) => false)) == [2, 1, 0, 0]
}

test "a steady student is placed exactly, however many levels and passages there are" {
  level_count = each(1..=9)
  ability = each(-1..9)
  if ability >= level_count { return }
  outcomes = sit(List.filled(level_count, each(1, 2, 5)), (level, _) => level <= ability)
  expect range(outcomes, level_count) == (ability, ability)
  expect outcomes.size <= level_count / 2 + 3
}

test "conflicting results give a range" {
  outcomes = sit(plenty, (_, turn) => [true, false, true, true, false][turn])
  expect levels(outcomes) == [2, 3, 2, 3, 4]
  expect range(outcomes, 6) == (2, 3) and place(outcomes, 6).has_conflict()
  expect range([Outcome { level: 4, passed: true }, Outcome { level: 0, passed: false }], 6)
    == (-1, 4)
}

test "a level with no passages is stepped over, and stays in the range" {
  outcomes = sit([2, 2, 0, 2, 2, 2], (level, _) => level <= 2)
  expect levels(outcomes) == [1, 3, 1, 3]
  expect range(outcomes, 6) == (1, 2) and not place(outcomes, 6).has_conflict()
}

// Results can come in this order if a student has passages open at several terminals.
test "a level that's used up doesn't end the test, if its results point the same way" {
  passed = each(true, false)
  outcomes = [1, 1, if passed { 0 } else { 2 }].map(level => Outcome { level, passed })
  expect next_level(outcomes, outcomes[2], [true, false, true]) == if passed { 2 } else { 0 }
}

test "a test can start wherever there's a passage" {
  expect next_level([], none, [false, false, false, true, true]) == 3
  expect next_level([], none, [true, false, false, false, false]) == 0
  expect next_level([], none, [false, false]) is none and next_level([], none, []) is none
}

type Stock = Int where 0 <= it <= 3

test "any test ends, and a range with no conflict has only untried levels in it" (
  stock: [Stock; 6],
  luck: [Bool; 12],
) {
  outcomes = sit(stock.map(count => Int(count)), (_, turn) => luck[turn])
  (low, high) = range(outcomes, 6)
  if not place(outcomes, 6).has_conflict() {
    for level in low + 1..=high { expect stock[level] == 0 }
  }
}
