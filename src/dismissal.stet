// The wrong answers that the teacher has finished with, and the rows that this keeps off her list.
import json { Json }
import ./course { Course }
import ./passage_id { PassageId }
import ./review { Row, Spot }
import ./spelling
import ./student { Student }
import ./tracking

// `passage` and `position` are as she saw them, and `given_at` is as her students did.
data Dismissal { answer: Text, passage: PassageId, position: Size, given_at: List<Spot> }

pub type Dismissals { entries: List<Dismissal> }

pub Dismissals is Json { is_saved = true }

pub fn Dismissals.new() -> Dismissals { Dismissals { entries: [] } }

// Returns each version of a passage whose words are known, from today's course or from a record.
pub fn known_versions(records: [Student], course: Course) -> List<PassageId> {
  var versions = course.passages.map(passage => passage.id)
  var known = Set.of(versions.map(id => id.version))
  for record in records {
    for attempt in record.attempts {
      id = attempt.passage
      if id.wording is not none and known.add(id.version) { versions.push(id) }
    }
  }

  versions
}

pub fn Dismissals.dismiss(edit self, row: Row, passage: PassageId) {
  @entries.push_unique(Dismissal {
    answer: row.answer,
    passage,
    position: row.position,
    given_at: row.given_at,
  })
}

pub fn Dismissals.restore(edit self, row: Row, versions: [PassageId]) {
  spots = row.given_at + [spot_of(row)]
  @entries.retain(
    entry => spelling.key(entry.answer) != spelling.key(row.answer)
      or not entry.spots(versions).any(spot => spots.has(spot))
  )
}

// Returns either the rows that are dismissed, or the others.
pub fn Dismissals.select(
  self,
  rows: [Row],
  versions: [PassageId],
  wants_dismissed: Bool,
) -> List<Row> {
  var by_answer = Map<Text, Set<Spot>>()
  for entry in @entries {
    by_answer.get_or_insert(spelling.key(entry.answer), Set()).extend(entry.spots(versions))
  }

  // When a word is removed, its answers go to another gap. They stay dismissed there, but mustn't
  // hide that gap's own.
  rows.filter(row => {
    is_dismissed = by_answer.get(spelling.key(row.answer)) is some(spots)
      and (spots.has(spot_of(row)) or row.given_at.all(spot => spots.has(spot)))
    is_dismissed == wants_dismissed
  })
}

fn spot_of(row: Row) -> Spot {
  Spot { fingerprint: row.fingerprint, position: row.position }
}

// Follows the gap from version to version, since corrections can add up to more than one step
// allows.
fn Dismissal.spots(self, versions: [PassageId]) -> List<Spot> {
  var reached: List<(PassageId, Size)> = [(@passage, @position)], done = 0
  while done < reached.size {
    for version in versions {
      if reached.any(((id, _)) => id == version) or not version.is_same(reached[done].0) {
        continue
      }

      position = tracking.find_counterpart(reached[done].0, reached[done].1, version) else continue
      reached.push((version, position))
    }

    done += 1
  }

  @given_at + reached.map(((id, position)) => Spot { fingerprint: id.fingerprint(), position })
}
