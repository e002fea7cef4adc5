// The parade on the square, at the step that the preview has reached.
import icons { Icon }
import extra/zoomable { Zoomable }
import ../rules/cues { heard_at }
import ../rules/drill { Foot, foot_of }
import ../rules/vector { Bounds, Vector }
import ../state/editor
import ../state/playback
import ./call_pins { CallPins, with_pins }
import ./drawing
import ./marchers { Marcher, NameTag, Trails }
import ./peg { Pegs }
import ./scenery { Compass, LandmarkPicture, Paving }

var is_close_up = false

pub view Preview() {
  live figures = editor.rehearsal.figures(playback.time)
  live ground = editor.rehearsal.bounds().padded(90.0)
  live pin_scale = drawing.label_scale(@ground)
  live whole = with_pins(@ground, editor.rehearsal, editor.cues, @pin_scale)
  live framed = if @is_close_up { close_up(@figures.map(figure => figure.spot)) } else { @whole }

  <div class="stage">
    <div class="caption-bar">
      <Footfall/>
      <Caption/>
      <button class="small" aria-pressed={@is_close_up} on.click={@is_close_up = not @is_close_up}>
        <Icon name={icons.scan_search}/>"Close-up"
      </button>
    </div>
    <div class="ground">
      <Zoomable label="The parade on the square" fills key={@is_close_up}>
        <svg viewBox={drawing.view_box(@framed)} role="img" aria-label="The square">
          <Paving square={editor.plan.square}/>
          for i, landmark in editor.plan.square.landmarks key i {
            <LandmarkPicture landmark={landmark}/>
          }
          <Trails rehearsal={editor.rehearsal}/>
          <Pegs scale={if @is_close_up { drawing.label_scale(@framed) } else { @pin_scale }}/>
          if not @is_close_up { <CallPins scale={@pin_scale}/> }
          for figure in @figures { <Marcher figure={figure}/> }
          if @is_close_up {
            for figure in @figures { <NameTag figure={figure} ranks={editor.plan.ranks}/> }
          }
        </svg>
      </Zoomable>
      if not @is_close_up { <Compass/> }
    </div>
  </div>
}

// The frame is big enough for the column whichever way it's heading, so it never has to zoom.
fn close_up(spots: [Vector]) -> Bounds {
  ranks = editor.plan.ranks
  reach = F64(max(ranks.width(), ranks.length())) / 2.0
  Bounds.around([Bounds.around(spots).middle()]).padded(reach + 120.0)
}

view Footfall() {
  live is_stepping = playback.beat.gait != :halted

  <div class="footfall">
    for foot in Foot.all {
      <span class="foot {foot.name}" class.down={@is_stepping and foot == foot_of(playback.step)}>
        {foot.letter}
      </span>
    }
    <span class="gait">{playback.beat.gait.label}</span>
  </div>
}

view Caption() {
  <p class="caption">
    if heard_at(editor.cues, playback.step) is some(cue) {
      <span class="warning-word">"{cue.warning}…"</span>
      if playback.step >= cue.step { " " <strong>"{cue.word}!"</strong> }
    } else if editor.cues.first_where(cue => cue.step > playback.step) is some(next) {
      <small>"Next: {next.drill.label} on step {next.step}, {next.foot.name} foot"</small>
    }
  </p>
}
