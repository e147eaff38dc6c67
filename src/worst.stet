// Finds the worst among a sweep's recordings.
import ./figures
import ./recording { Report }
import ./tower { Tap, tap_count }

// The recording that's worst by each measure, and the taps that were filled in for any recording.
pub data Worst { force: Report, twist: Report, suction: Report, substituted: List<Tap> }

pub fn among(reports: [Frozen<Report>]) -> Worst? {
  claim (result is none) == reports.is_empty()

  // Each is one of the recordings. None is worse as printed, and none before it is as bad.
  claim if result is some(found) {
    is_first_largest(found.force, reports, reports.map(report => figures.force(report).units))
  }

  claim if result is some(found) {
    is_first_largest(found.twist, reports, reports.map(report => figures.twist(report).units.abs()))
  }

  claim if result is some(found) {
    is_first_largest(
      found.suction,
      reports,
      reports.map(report => figures.peak_suction(report).units),
    )
  }

  claim if result is some(found) {
    every tap in 0..tap_count {
      found.substituted.has(tap) == any report in reports { report.substituted.has(tap) }
    }
  }

  if reports.is_empty() { return none }
  forces = reports.map(report => figures.force(report).units)
  twists = reports.map(report => figures.twist(report).units.abs())
  suctions = reports.map(report => figures.peak_suction(report).units)
  Worst {
    force: reports[first_largest(forces)],
    twist: reports[first_largest(twists)],
    suction: reports[first_largest(suctions)],
    substituted: substituted_in(reports),
  }
}

fn first_largest(sizes: [Int]) -> Int {
  sizes.find_max_by(size => size) else panic("there's at least one recording")
}

fn substituted_in(reports: [Frozen<Report>]) -> List<Tap> {
  tower.taps_where(tap => reports.any(report => report.substituted.has(tap)))
}

spec fn is_first_largest(found: Report, reports: [Frozen<Report>], sizes: [Int]) -> Bool {
  reports.size == sizes.size and any at in 0..reports.size {
    reports[at].value == found and every other in 0..reports.size {
      if other < at { sizes[other] < sizes[at] } else { sizes[other] <= sizes[at] }
    }
  }
}
