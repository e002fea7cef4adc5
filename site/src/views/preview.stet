// The parade on the square.
import extra/zoomable { Zoomable }
import ../state/editor
import ./drawing
import ./marchers { Marcher, Trails }
import ./scenery { LandmarkPicture, Paving }

pub view Preview() {
  live whole = editor.rehearsal.bounds().padded(120.0)

  <div class="ground">
    <Zoomable label="The parade on the square" fills>
      <svg viewBox={drawing.view_box(@whole)} role="img" aria-label="The square">
        <Paving square={editor.plan.square}/>
        for i, landmark in editor.plan.square.landmarks key i {
          <LandmarkPicture landmark={landmark}/>
        }
        <Trails rehearsal={editor.rehearsal}/>
        for figure in editor.rehearsal.figures(0.0) { <Marcher figure={figure}/> }
      </svg>
    </Zoomable>
  </div>
}
