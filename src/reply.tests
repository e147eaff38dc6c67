import ./loads { Loads }
import ./recording { Peak }

test "a report is written in newtons, newton meters and pascals" {
  report = Report {
    setting: Setting { speed: 125, angle: 225 },
    loads: Loads { east_nn: -3_000_400_000, north_nn: 4_000_600_000, twist_nn_mm: -61_260_000_000 },
    peak: Peak { tap: 44, pressure: -412_340 },
    substituted: [0, 95],
  }

  expect recorded(report)
    == "ok speed=12.5 angle=22.5 force_n=5.001 force_east_n=-3.000"
      + " force_north_n=4.001 twist_nm=-0.0613 peak_suction_pa=412.3 peak_tap=E6A substituted=N1A,W6D"
  expect recorded(Report { ..report, substituted: [] }).ends_with(" substituted=none")
}

test "a report names each substituted tap and keeps its numbers, however many there are" {
  peak = Peak { tap: 0, pressure: -1000 }
  loads = Loads { east_nn: 3_000_000_000, north_nn: 4_000_000_000, twist_nn_mm: 1_000_000_000 }
  start = "ok speed=0.0 angle=0.0 force_n=5.000 force_east_n=3.000 force_north_n=4.000"
    + " twist_nm=0.0010 peak_suction_pa=1.0 peak_tap=N1A"
  var report = Report { setting: Setting { speed: 0, angle: 0 }, loads, peak, substituted: [] }
  var names = List<Text>()
  for face in ["N", "E", "S", "W"] {
    for row in 1..=6 {
      for column in ["A", "B", "C", "D"] {
        report.substituted.push(names.size)
        names.push("{face}{row}{column}")
        expect recorded(report) == "{start} substituted={names.join(",")}"
      }
    }
  }
}
