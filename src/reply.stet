// The wording of replies. Each is one line: `ok` and some fields, or else a code and a reason.
import ./command { ParseError }
import ./strength
import ./tower { Tap }
import ./units { Angle, Tenths }

pub fn parse_error(error: ParseError) -> Text {
  match error {
    :unknown_command => "error unknown_command that isn't a command"
    :bad_argument(usage) => "error bad_argument {usage}"
  }
}

pub fn tap_description(tap: Tap) -> Text {
  fields: List<Text> = [
    "tap={tower.name(tap)}",
    "height_mm={tower.height_mm(tap)}",
    "offset_mm={tower.offset_mm(tap)}",
    "area_mm2={tower.area_mm2(tap)}",
    "neighbors={tap_names(tower.neighbors(tap))}",
  ]

  "ok {fields.join(" ")}"
}

pub fn limit(angle: Angle) -> Text {
  "ok angle={Tenths.units(angle)} limit={Tenths.units(strength.speed_limit(angle))}"
}

fn tap_names(taps: [Tap]) -> Text {
  if taps.is_empty() { "none" } else { taps.map(tap => tower.name(tap)).join(",") }
}
