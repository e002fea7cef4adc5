// The lanes under the commands: a footprint for each step, and the wheels and long strides.
import ../rules/drill { foot_of }
import ../rules/march { Gait, March }
import ../rules/ranks { Ranks }
import ../rules/strides { Flag, runs_of }
import ./wording

// In pixels.
pub const step_width = 26

pub fn left_edge(step: Int) -> Int { (step - 1) * step_width }
pub fn step_under(x: F64) -> Int { (x / F64(step_width)).floor().to_int_clamped() + 1 }

// The prints walk to the right, so the left foot's are the upper row.
pub view Footprints(march: March, length: Int) {
  <svg class="footprints" width={length * step_width} height="58" aria-hidden="true">
    <defs>
      <path
        id="print"
        d="M -2 -4 C 4 -7 11 -5 11 0 C 11 5 4 6 -2 4 Z M -4.5 -4 V 4 H -8 C -12 3 -12 -3 -8 -4 Z"
      />
    </defs>
    for step in 1..=length {
      foot = foot_of(step)
      gait = march.beats.get(step)?.gait else Gait.halted
      x = left_edge(step) + step_width / 2
      <use
        href="#print"
        class="print {foot.name} {gait.name}"
        x={x}
        y={if foot == :left { 12 } else { 31 }}
      />
      if step == 1 or step % 5 == 0 { <text x={x} y="53">{step}</text> }
    }
  </svg>
}

// A wheel's band runs until the rear rank is round, and is solid while the front rank is in it.
pub view WheelBands(march: March, column_length: Int) {
  <div class="bands">
    for bend in march.bends key bend.call {
      first = march.step_into(bend) else continue
      front_out = march.step_out_of(bend) else march.last_step()
      rear_out = march.step_out_of(bend, behind: column_length) else march.last_step()
      <Band class="rear" from={first} to={rear_out}>""</Band>
      <Band class="wheel" from={first} to={front_out}>"{bend.degrees}° {bend.side.name}"</Band>
    }
  </div>
}

// A new band begins wherever the names change.
pub view StrainBands(flags: [Flag], ranks: Ranks) {
  <div class="bands">
    for names, steps in steps_by_names(flags, ranks) key names {
      for run in runs_of(steps) key run.first {
        <Band
          class="strain"
          from={run.first}
          to={run.last}
          data-tip="Too long a stride for {names}"
        >
          {names}
        </Band>
      }
    }
  </div>
}

fn steps_by_names(flags: [Flag], ranks: Ranks) -> Map<Text, List<Int>> {
  var members_at = Map<Int, List<Size>>()
  for flag in flags {
    for step in flag.steps { members_at.get_or_insert(step, []).push(flag.member) }
  }

  var steps = Map<Text, List<Int>>()
  for step, members in members_at {
    steps.get_or_insert(wording.all_of(ranks, members), []).push(step)
  }

  steps
}

view Band(from: Int, to: Int, children: view(), ...span) {
  <span style.left="{left_edge(from)}px" style.width="{(to - from + 1) * step_width}px" ...>
    children()
  </span>
}
