// A pin on the square for each command, where the front rank is when it's called.
import ../rules/cues { Cue }
import ../rules/rehearsal { Rehearsal }
import ../rules/vector { Bounds, Vector }
import ../state/choice
import ../state/commands
import ../state/editor
import ./drawing

pub view CallPins(scale: F64) {
  for cue in editor.cues {
    <g
      class="call-pin"
      class.chosen={choice.command == cue.position}
      role="presentation"
      data-tip="{cue.drill.label}, step {cue.step}"
      on.pointerdown={
        event.stop_propagation()
        if event.button == 0 { commands.choose(cue.position) }
      }
    >
      <Pin rehearsal={editor.rehearsal} cues={editor.cues} cue={cue} scale={scale}/>
    </g>
  }
}

// The pins stand to the left of the column. Those that are called on one spot line up outward, so
// this also gives how many come before this one.
fn place_of(rehearsal: Rehearsal, cues: [Cue], cue: Cue, scale: F64) -> (Vector, Int) {
  front = rehearsal.front(cue.step)
  neighbors = cues[..cue.position].count(other => {
    (rehearsal.front(other.step).spot - front.spot).length() < 100.0 * scale
  })

  clearance = F64(rehearsal.plan.ranks.width() / 2 + 50) + scale * F64(60 + 110 * neighbors)
  (front.to_the_right(-clearance).spot, neighbors)
}

// The ground, widened to take in any pins that stand beyond it.
pub fn with_pins(ground: Bounds, rehearsal: Rehearsal, cues: [Cue], scale: F64) -> Bounds {
  var spots: List<Vector> = [ground.low, ground.high]
  for cue in cues {
    head = Bounds.around([place_of(rehearsal, cues, cue, scale).0]).padded(70.0 * scale)
    spots.extend([head.low, head.high])
  }

  Bounds.around(spots)
}

pub view Pin(rehearsal: Rehearsal, cues: [Cue], cue: Cue, scale: F64) {
  (head, neighbors) = place_of(rehearsal, cues, cue, scale)

  if neighbors == 0 {
    <path class="stem" d={drawing.line_through([rehearsal.front(cue.step).spot, head])}/>
  }
  <g class="pin-head {cue.foot.name}" transform="{drawing.placed(head)} scale({scale.to_fixed(2)})">
    <circle r="50"/>
    <text y="19">{cue.position + 1}</text>
  </g>
}
