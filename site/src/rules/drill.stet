// The words of the parade ground: the two feet, and the movements that can be ordered.
import json { Json }

pub table Foot | label: Str | letter: Str {
  left         | "Left"     | "L"
  right        | "Right"    | "R"
}

// The beat never stops, even at the halt, so a step's number alone says whose it is.
pub fn foot_of(step: Int) -> Foot {
  claim if step == 1 { result == :left }
  claim if step >= 0 { (result == :left) == (step % 2 == 1) }

  if step.floor_mod(2) == 1 { :left } else { :right }
}

pub proof fn feet_alternate(step: Int) {
  require 0 <= step < 1_000_000
  claim foot_of(step) != foot_of(step + 1)
}

pub table Drill | label: Str {
  step_off      | "Step off"
  left_wheel    | "Left wheel"
  right_wheel   | "Right wheel"
  mark_time     | "Mark time"
  step_short    | "Step short"
  forward       | "Forward"
  halt          | "Halt"
  eyes_left     | "Eyes left"
  eyes_right    | "Eyes right"
  eyes_front    | "Eyes front"
  left_turn     | "Left turn"
  right_turn    | "Right turn"
}

pub Drill is Json

pub fn Drill.is_wheel(self) -> Bool { self is :left_wheel | :right_wheel }
