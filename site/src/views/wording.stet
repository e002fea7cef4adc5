// How the page writes its figures.

// Adding zero turns -0 into 0.
pub fn meters(centimeters: F64) -> Text {
  "{((centimeters / 10.0).round() / 10.0 + 0.0).to_fixed(1)} m"
}

pub fn clock(seconds: Int) -> Text { "{seconds / 60}:{(seconds % 60).zero_pad(2)}" }

expect [-4.0, 1234.0, -250.0].map(meters) == ["0.0 m", "12.3 m", "-2.5 m"]
expect [0, 65].map(clock) == ["0:00", "1:05"]
