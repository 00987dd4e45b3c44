// What becomes of each row, given her decisions and the deployment.
import ../reading/sheet { Row }
import ./decisions { Decisions }
import ./deployment { Deployment }

pub type Fate = kept | excluded | unreadable

pub fn fate_of(row: Row, decisions: Decisions, deployment: Deployment) -> Fate {
  claim (result == :unreadable) == (row.reading is :unreadable(_))

  // No mark excludes a fix. Only a decision does, or the deployment.
  claim (result == :excluded)
    == (row.reading is :fix(fix)
      and (decisions.by_line.get(row.line)?.verdict == :exclude
        or deployment.side_of(fix.time) != :inside))

  match row.reading {
    :unreadable(_) => :unreadable
    :fix(fix) if deployment.side_of(fix.time) != :inside => :excluded
    :fix(_) => if decisions.excludes(row.line) { :excluded } else { :kept }
  }
}

pub data Tally { kept: Int = 0, excluded: Int = 0, unreadable: Int = 0 }

pub fn tally_of(rows: [Row], decisions: Decisions, deployment: Deployment) -> Tally {
  claim result.kept + result.excluded + result.unreadable == rows.size
  claim result.kept == rows.count(row => fate_of(row, decisions, deployment) == :kept)
  claim result.excluded == rows.count(row => fate_of(row, decisions, deployment) == :excluded)

  var tally = Tally {}
  for row in rows {
    match fate_of(row, decisions, deployment) {
      :kept => tally.kept += 1
      :excluded => tally.excluded += 1
      :unreadable => tally.unreadable += 1
    }
  }

  tally
}
