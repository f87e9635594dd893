// Climbs and descends the levels, and places a student by the results. A level is a position in the
// course's list, where 0 is the easiest.

// The second passage at a level is what confirms the first, or conflicts with it.
const tries_per_level = 2

pub data Outcome { level: Size, passed: Bool }

// One was failed, and the other was passed and is at least as hard.
pub spec fn disagree(a: Outcome, b: Outcome) -> Bool {
  (a.passed and not b.passed and b.level <= a.level)
    or (b.passed and not a.passed and a.level <= b.level)
}

// Returns the level of the next passage, or none if the test is over. `latest` is the outcome that
// was handed in last. `has_unseen` says, for each level, whether it has a passage that's new to the
// student.
pub fn next_level(outcomes: [Outcome], latest: Outcome?, has_unseen: [Bool]) -> Size? {
  require outcomes.all(outcome => outcome.level < has_unseen.size)
  require if latest is some(last) { outcomes.has(last) } else { outcomes.is_empty() }

  claim if result is some(level) { level < has_unseen.size and has_unseen[level] }

  // Passing never leads to an easier passage, and failing never leads to a harder one.
  claim if result is some(level) and latest is some(last) {
    if last.passed { level >= last.level } else { level <= last.level }
  }

  // A pass climbs one level and a fail descends one, whenever that level can still be tried.
  claim if latest is some(last) {
    every level in 0..has_unseen.size {
      if level == last.level + (if last.passed { 1 } else { -1 })
          and has_unseen[level]
          and outcomes.count(outcome => outcome.level == level) < 2 {
        result == level
      }
    }
  }

  // A test can start as long as there's an unseen passage.
  claim if latest is none and has_unseen.has(true) { result is not none }

  // No level is tried a third time, so a test can't go on and on.
  claim if result is some(level) { outcomes.count(outcome => outcome.level == level) < 2 }

  last = latest else return first_level(has_unseen)

  // A level that can't be tried is stepped over, unless it has already turned the student back. At
  // either end of the ladder, the same level comes again.
  target = if last.passed {
    rung_above(last.level, outcomes, has_unseen)
  } else {
    rung_below(last.level, outcomes, has_unseen)
  }

  level = target else last.level
  if can_try(level, outcomes, has_unseen) { level } else { none }
}

// A test starts in the middle, or as near to it as there's a passage. Easier is the kinder start.
fn first_level(has_unseen: [Bool]) -> Size? {
  middle = (has_unseen.size + 1) / 2
  if has_unseen[..middle].find_last_where(has => has) is some(level) { return level }
  has_unseen.find_where(has => has)
}

fn rung_above(start: Size, outcomes: [Outcome], has_unseen: [Bool]) -> Size? {
  for level in start + 1..has_unseen.size {
    if can_try(level, outcomes, has_unseen) or outcomes.has(Outcome { level, passed: false }) {
      return level
    }
  }

  none
}

fn rung_below(start: Size, outcomes: [Outcome], has_unseen: [Bool]) -> Size? {
  for level in reverse 0..start {
    if can_try(level, outcomes, has_unseen) or outcomes.has(Outcome { level, passed: true }) {
      return level
    }
  }

  none
}

fn can_try(level: Size, outcomes: [Outcome], has_unseen: [Bool]) -> Bool {
  has_unseen[level] and outcomes.count(outcome => outcome.level == level) < tries_per_level
}

pub const below_easiest = -1

// The hardest level that the student can read is from `low` to `high`.
pub data Placement {
  // This is `below_easiest` if nothing was passed.
  hardest_passed: Int,
  // This is the number of levels if nothing was failed.
  easiest_failed: Size,
}

pub fn Placement.low(self) -> Int { min(@hardest_passed, @easiest_failed - 1) }
pub fn Placement.high(self) -> Int { max(@hardest_passed, @easiest_failed - 1) }

pub fn Placement.has_conflict(self) -> Bool {
  // Conflicting results always give a range.
  claim if result { @low() < @high() }

  // One end of the range is the hardest pass, and the other is just below the easiest fail.
  claim (@low(), @high())
    == if result {
      (@easiest_failed - 1, @hardest_passed)
    } else {
      (@hardest_passed, @easiest_failed - 1)
    }

  @hardest_passed >= @easiest_failed
}

// Returns whether another result disagrees with this one.
pub fn Placement.conflicts_with(self, outcome: Outcome) -> Bool {
  if outcome.passed { outcome.level >= @easiest_failed } else { outcome.level <= @hardest_passed }
}

pub fn place(outcomes: [Outcome], level_count: Size) -> Placement {
  require outcomes.all(outcome => outcome.level < level_count)

  // Results conflict if a passage was failed, and one at least as hard was passed.
  claim result.has_conflict() == any good in outcomes {
    good.passed and any bad in outcomes { not bad.passed and bad.level <= good.level }
  }

  // The results that are shown as the conflict are just those that another one disagrees with.
  claim every outcome in outcomes {
    result.conflicts_with(outcome) == any other in outcomes { disagree(outcome, other) }
  }

  // No result is overruled: the range reaches every level that was passed, and starts below every
  // level that was failed.
  claim every outcome in outcomes {
    if outcome.passed { outcome.level <= result.high() } else { result.low() < outcome.level }
  }

  // Its ends are no wider apart than the results make them.
  claim result.hardest_passed == below_easiest
    or any outcome in outcomes { outcome.passed and outcome.level == result.hardest_passed }
  claim result.easiest_failed == level_count or any outcome in outcomes {
    not outcome.passed and outcome.level == result.easiest_failed
  }

  // The levels that a report names are the hardest passed and the easiest failed.
  claim every outcome in outcomes {
    if outcome.passed {
      outcome.level <= result.hardest_passed
    } else {
      result.easiest_failed <= outcome.level
    }
  }

  claim below_easiest <= result.low() <= result.high() < level_count

  var hardest_passed: Int = below_easiest, easiest_failed: Size = level_count
  for outcome in outcomes {
    if outcome.passed {
      hardest_passed = max(hardest_passed, outcome.level)
    } else {
      easiest_failed = min(easiest_failed, outcome.level)
    }
  }

  Placement { hardest_passed, easiest_failed }
}
