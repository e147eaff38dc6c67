// A report's numbers, rounded as replies print them. A sweep compares these too, so its summary
// never picks a direction for a difference that a script can't see.
import ./recording { Report }

pub type Newtons = Decimal(3)
pub type NewtonMeters = Decimal(4)
pub type Pascals = Decimal(1)

pub fn force(report: Report) -> Newtons {
  Newtons.read(report.loads.force_newtons().to_fixed(3)) else panic("a force is a finite number")
}

pub fn newtons(nanonewtons: Int) -> Newtons { rounded<Newtons>(nanonewtons, 1_000_000_000) }

pub fn twist(report: Report) -> NewtonMeters {
  rounded<NewtonMeters>(report.loads.twist_nn_mm, 1_000_000_000_000)
}

pub fn peak_suction(report: Report) -> Pascals { rounded<Pascals>(-report.peak.pressure, 1000) }

fn rounded<D: Decimal>(amount: Int, per_unit: Int) -> D {
  D.from_ratio(amount, per_unit, :half_even) else panic("rounding only drops digits")
}
