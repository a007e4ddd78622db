// How figures are written.

pub fn meters(length: F64) -> Text { "{length.to_fixed(0)} m" }
pub fn kilometers(length: F64) -> Text { "{(length / 1000.0).to_fixed(1)} km" }

pub fn climb_rate(climb: F64) -> Text {
  "{if climb > 0.0 { "▲" } else { "▼" }} {climb.abs().to_fixed(1)} m/s"
}

pub fn clock(seconds: F64) -> Text {
  whole = seconds.to_int_clamped()
  "{whole / 60}:{(whole % 60).zero_pad(2)}"
}

expect clock(125.9) == "2:05"
expect meters(209.6) == "210 m"
expect kilometers(4240.0) == "4.2 km"
expect climb_rate(-1.4) == "▼ 1.4 m/s" and climb_rate(2.0) == "▲ 2.0 m/s"
