// The marchers and their trails, seen from above.
import ../rules/ranks { Ranks }
import ../rules/rehearsal { Figure, Rehearsal }
import ./drawing

// A marcher is drawn at the origin, facing up.
pub view Marcher(figure: Figure) {
  <g
    class="marcher"
    class.strained={figure.is_overstriding}
    transform={drawing.placed(figure.spot, bearing: figure.facing)}
  >
    if figure.is_overstriding { <circle class="alarm" r="62"/> }
    <ellipse class="boot left" cx="-13" cy={(-figure.left_foot).round()} rx="9" ry="16"/>
    <ellipse class="boot right" cx="13" cy={figure.left_foot.round()} rx="9" ry="16"/>
    <Arm side={-1} swing={figure.left_foot}/>
    <Arm side={1} swing={-figure.left_foot}/>
    <rect class="blazer" x="-37" y="-16" width="74" height="34" rx="16"/>
    <g class="head" transform="rotate({figure.gaze})">
      <ellipse class="face" cy="-13" rx="11" ry="13"/>
      <circle class="beret" r="18"/>
      <circle class="cap-badge" cx="-7" cy="-11" r="4"/>
    </g>
  </g>
}

view Arm(side: Int, swing: F64) {
  live reach = (swing * 0.8).round()

  <path class="sleeve" d="M {side * 31} 0 V {@reach}"/>
  <circle class="glove" cx={side * 31} cy={@reach} r="8"/>
}

// There's only room between the files for a first name.
pub view NameTag(figure: Figure, ranks: Ranks) {
  <text
    class="name-tag"
    class.strained={figure.is_overstriding}
    y="52"
    transform={drawing.placed(figure.spot)}
  >
    {ranks.members[figure.member].name.trim().cut(' ').0}
  </text>
}

// The line that each file follows, and a ring where each marcher ends up.
pub view Trails(rehearsal: Rehearsal) {
  live ranks = rehearsal.plan.ranks

  for member in 0..@ranks.abreast() {
    <path class="trail" d={drawing.line_through(rehearsal.trail(member))}/>
  }
  for member in 0..@ranks.members.size {
    finish = rehearsal.pose(member, rehearsal.march.last_step())
    <circle class="finish" r="32" transform={drawing.placed(finish.spot)}/>
  }
  for flag in rehearsal.flags {
    <path
      class="overstride"
      d={flag.steps.map(step => stride_line(rehearsal, flag.member, step)).join(" ")}
    />
  }
}

fn stride_line(rehearsal: Rehearsal, member: Size, step: Int) -> Text {
  drawing.line_through([rehearsal.pose(member, step - 1).spot, rehearsal.pose(member, step).spot])
}
