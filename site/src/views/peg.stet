// A peg is a pale diamond on the route itself, where a pin is a colored disc beside it.
import ../state/editor
import ./drawing

pub view Pegs(scale: F64) {
  for cue in editor.cues {
    spot = editor.plan.peg_of(cue.position) else continue
    <g class="planted" transform={drawing.placed(spot)}><Peg call={cue.position} scale={scale}/></g>
  }
}

pub view Peg(call: Size, scale: F64) {
  <g class="peg" transform="scale({scale.to_fixed(2)})">
    <rect x="-42" y="-42" width="84" height="84" transform="rotate(45)"/>
    <text y="18">{call + 1}</text>
  </g>
}
