// Finds the worst among a sweep's recordings.
import ./figures
import ./recording { Report }
import ./tower { Tap }

// The recording that's worst by each measure, and the taps that were filled in for any recording.
pub data Worst { force: Report, twist: Report, suction: Report, substituted: List<Tap> }

pub fn among(reports: [Frozen<Report>]) -> Worst? {
  if reports.is_empty() { return none }
  forces = reports.map(report => figures.force(report).units)
  twists = reports.map(report => figures.twist(report).units.abs())
  suctions = reports.map(report => figures.peak_suction(report).units)
  Worst {
    force: reports[first_largest(forces)],
    twist: reports[first_largest(twists)],
    suction: reports[first_largest(suctions)],
    substituted: substituted_in(reports),
  }
}

fn first_largest(sizes: [Int]) -> Int {
  sizes.find_max_by(size => size) else panic("there's at least one recording")
}

fn substituted_in(reports: [Frozen<Report>]) -> List<Tap> {
  tower.taps_where(tap => reports.any(report => report.substituted.has(tap)))
}
