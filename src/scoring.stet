// Adds marks up, for common words and for rarer ones, and says whether they reach the pass mark.
import ./marking { Mark }

pub data Tally { right: Size, total: Size }

pub data Score { all: Tally, common: Tally, rarer: Tally }

pub fn score(marks: [Mark]) -> Score {
  // Each answer counts once, as a common word or as a rarer one.
  claim result.all.total == marks.size
  claim result.common.total + result.rarer.total == result.all.total
  claim result.common.right + result.rarer.right == result.all.right

  // Each tally is of its own words, and counts every one of them that's right.
  claim is_tally_of(result.all, marks)
  claim is_tally_of(result.common, marks.filter(mark => mark.is_common))
  claim is_tally_of(result.rarer, marks.filter(mark => not mark.is_common))

  Score {
    all: Tally { right: marks.count(mark => mark.is_right), total: marks.size },
    common: Tally {
      right: marks.count(mark => mark.is_common and mark.is_right),
      total: marks.count(mark => mark.is_common),
    },
    rarer: Tally {
      right: marks.count(mark => not mark.is_common and mark.is_right),
      total: marks.count(mark => not mark.is_common),
    },
  }
}

spec fn is_tally_of(tally: Tally, marks: [Mark]) -> Bool {
  tally.total == marks.size and tally.right == marks.count(mark => mark.is_right)
}

// This rounds down, so that a fail is never shown as the pass mark.
pub fn Tally.percent(self) -> Int? {
  claim (result is none) == (@total == 0)
  claim if result is some(percent) { percent * @total <= @right * 100 < (percent + 1) * @total }

  if @total == 0 { none } else { @right * 100 / @total }
}

pub fn Tally.reaches(self, pass_mark: Int) -> Bool {
  // The pass mark itself passes, and nothing below it does.
  claim result == (@total > 0 and @right * 100 >= pass_mark * @total)

  @percent() is some(percent) and percent >= pass_mark
}
