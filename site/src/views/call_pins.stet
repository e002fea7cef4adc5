// A pin on the square for each command, where the front rank is when it's called.
import ../rules/cues { Cue }
import ../rules/rehearsal { Rehearsal }
import ../state/commands
import ../state/editor
import ./drawing

pub view CallPins(scale: F64) {
  for cue in editor.cues {
    <g
      class="call-pin"
      class.chosen={commands.selected == cue.position}
      role="presentation"
      data-tip="{cue.drill.label}, step {cue.step}"
      on.pointerdown={event.stop_propagation()}
      on.click={commands.select(cue.position)}
    >
      <Pin rehearsal={editor.rehearsal} cues={editor.cues} cue={cue} scale={scale}/>
    </g>
  }
}

// The pins stand to the left of the column. Those that are called on one spot line up outward.
pub view Pin(rehearsal: Rehearsal, cues: [Cue], cue: Cue, scale: F64) {
  front = rehearsal.front(cue.step)
  neighbors = cues[..cue.position].count(other => {
    (rehearsal.front(other.step).spot - front.spot).length() < 100.0 * scale
  })

  clearance = F64(rehearsal.plan.ranks.width() / 2 + 50) + scale * F64(60 + 110 * neighbors)
  head = front.to_the_right(-clearance).spot

  if neighbors == 0 {
    <path class="stem" d={drawing.line_through([front.spot, head])}/>
  }
  <g class="pin-head {cue.foot.name}" transform="{drawing.placed(head)} scale({scale.to_fixed(2)})">
    <circle r="50"/>
    <text y="19">{cue.position + 1}</text>
  </g>
}
