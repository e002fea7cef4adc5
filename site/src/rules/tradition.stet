// A tradition says what each command's words are, and when they're called.
import json { Json }
import ./drill { Drill, foot_of }

pub table Footing | label: Str {
  left            | "Left foot"
  right           | "Right foot"
  either          | "Either foot"
}

pub fn Footing.allows(self, step: Int) -> Bool {
  claim if self == :left { result == (foot_of(step) == :left) }
  claim if self == :right { result == (foot_of(step) == :right) }
  claim if self == :either { result }

  match self {
    :left => foot_of(step) == :left
    :right => foot_of(step) == :right
    :either => true
  }
}

pub type WarningSteps = Int where 1 <= it <= 8
pub type RunOnSteps = Int where 0 <= it <= 4

// The warning begins `warning_steps` before the word. After the word, the ranks carry on as they
// were for `run_on_steps`, as when a halt takes one more pace.
pub data Rule {
  warning: Text,
  word: Text,
  footing: Footing,
  warning_steps: WarningSteps = 2,
  run_on_steps: RunOnSteps = 0,
}

pub type Tradition { rules: Map<Drill, Rule> }
  claim every drill in Drill.all { @rules.has(drill) }

pub Tradition is Json

pub fn Tradition.rule(self, drill: Drill) -> read Rule {
  @rules.get(drill) else panic("a tradition has a rule for every drill")
}

pub fn Tradition.with_rule(self, drill: Drill, rule: Rule) -> Tradition {
  claim result.rule(drill) == rule
  claim every other: Drill { other == drill or result.rule(other) == @rule(other) }

  var rules = copy @rules
  rules[drill] = rule
  Tradition { rules }
}

// These are only somewhere to start, since every association has its own ways.
pub table Preset | label: Str {
  commonwealth   | "Commonwealth"
  american       | "American"
}

pub fn Preset.tradition(self) -> Tradition {
  Tradition {
    rules: Map.of(
      Drill.all,
      drill => (
        drill,
        match self {
          :commonwealth => commonwealth_rule(drill)
          :american => american_rule(drill)
        },
      ),
    ),
  }
}

fn called(
  warning: Str,
  word: Str,
  footing: Footing,
  lead: WarningSteps = 2,
  run_on: RunOnSteps = 0,
) -> Rule {
  Rule { warning, word, footing, warning_steps: lead, run_on_steps: run_on }
}

table commonwealth_rule(drill: Drill) -> Rule {
  :step_off    => called("By the left, quick", "March", :left, lead: 4)
  :left_wheel  => called("Left", "Wheel", :left)
  :right_wheel => called("Right", "Wheel", :right)
  :mark_time   => called("Mark", "Time", :right, run_on: 1)
  :step_short  => called("Step", "Short", :left)
  :forward     => called("For", "Ward", :left, run_on: 1)
  :halt        => called("Parade", "Halt", :left, run_on: 1)
  :eyes_left   => called("Eyes", "Left", :left, run_on: 1)
  :eyes_right  => called("Eyes", "Right", :left, run_on: 1)
  :eyes_front  => called("Eyes", "Front", :left, run_on: 1)
  :left_turn   => called("Left", "Turn", :either)
  :right_turn  => called("Right", "Turn", :either)
}

table american_rule(drill: Drill) -> Rule {
  :step_off    => called("Forward", "March", :left)
  :left_wheel  => called("Column left", "March", :left, run_on: 1)
  :right_wheel => called("Column right", "March", :right, run_on: 1)
  :mark_time   => called("Mark time", "March", :either, run_on: 1)
  :step_short  => called("Half step", "March", :either, run_on: 1)
  :forward     => called("Forward", "March", :either, run_on: 1)
  :halt        => called("Detail", "Halt", :either, run_on: 1)
  :eyes_left   => called("Eyes", "Left", :left)
  :eyes_right  => called("Eyes", "Right", :right)
  :eyes_front  => called("Ready", "Front", :left)
  :left_turn   => called("Left", "Face", :either)
  :right_turn  => called("Right", "Face", :either)
}
