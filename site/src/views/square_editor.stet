// The square, with a handle on everything that can be dragged.
import ../rules/square { Piece, grid, most_corners }
import ../rules/vector { Bounds, Vector }
import ../state/choice
import ../state/delete_key
import ../state/editor
import ../state/layout
import ../state/playback
import ./drawing
import ./marchers { Marcher, Trails }
import ./origin { Origin }
import ./peg { Peg }
import ./scenery { Compass, LandmarkPicture, Paving }
import ./wording

// The drawing holds still during a drag, or the ground would slide away under the pointer.
var held_frame: Bounds? = none

live fitted_frame = editor.rehearsal.bounds().padded(180.0)
live frame = if layout.is_dragging { @held_frame else @fitted_frame } else { @fitted_frame }
live scale = drawing.label_scale(@frame)

// A handle says what's been pressed, and then the press bubbles up to the drawing, which knows
// where.
type Press = piece(Piece) | side(Size)

var pressed: Press? = none

fn pick_up(event: PointerEvent) {
  press = replace(edit @pressed, none) else return
  if event.button != 0 { return }
  @held_frame = @frame
  pointer = drawing.spot_under(event, @frame)
  match press {
    :piece(piece) => layout.pick_up(piece, pointer)
    :side(side) => layout.pull_corner(side, pointer)
  }
}

// The focus may not be on the piece that was pressed, since a typed step can renumber the pegs.
fn drop() {
  if layout.is_dragging { Window.focus_match(`.handle[aria-pressed="true"]`, 0) }
  layout.drop()
}

pub view SquareEditor() {
  live square = editor.plan.square

  <div class="ground">
    <svg
      id="drawing-board"
      class="drawing-board"
      viewBox={drawing.view_box(@frame)}
      role="group"
      aria-label="Drawing of the square"
      tabindex="-1"
      on.pointerdown={pick_up(event)}
      on.pointermove={layout.drag_to(drawing.spot_under(event, @frame))}
      on.pointerup={drop()}
      on.pointercancel={layout.put_back()}
    >
      <Paving square={@square}/>
      for i, landmark in @square.landmarks key i { <LandmarkPicture landmark={landmark}/> }
      <Trails rehearsal={editor.rehearsal}/>
      for figure in editor.rehearsal.figures(playback.time) { <Marcher figure={figure}/> }
      for i, landmark in @square.landmarks key i {
        <Handle piece={:landmark(i)}>
          <circle class="halo" r={F64(landmark.radius) + 30.0 * @scale}/>
        </Handle>
      }
      <Origin square={@square} scale={@scale}/>
      for side in 0..@square.corners.size { <SideLabel side={side}/> }
      for corner in 0..@square.corners.size {
        <Handle piece={:corner(corner)}><circle class="knob" r={50.0 * @scale}/></Handle>
      }
      for cue in editor.cues {
        <Handle piece={:peg(cue.position)}><Peg call={cue.position} scale={@scale}/></Handle>
      }
      <Handle piece={:start}>
        <g transform="rotate({@square.bearing}) scale({@scale})">
          <circle class="knob start" r="75"/>
          <path class="arrow" d="M 0 -48 L 38 36 L 0 14 L -38 36 Z"/>
        </g>
      </Handle>
    </svg>
    <Compass/>
  </div>
}

view Handle(piece: Piece, children: view()) {
  spot = editor.plan.spot_of(piece) else return

  <g
    class="handle"
    role="button"
    tabindex="0"
    aria-label={layout.name_of(piece)}
    aria-pressed={choice.piece == piece}
    transform={drawing.placed(spot)}
    on.focus={if not layout.is_dragging { choice.choose_piece(piece) }}
    on.pointerdown={@pressed = :piece(piece)}
    on.mousedown={
      // A tap's mousedown comes after it's over, when another piece may be under the finger.
      if event.button == 0 and not layout.is_dragging { event.prevent_default() }
    }
    on.keydown={press_key(piece, event)}
  >
    children()
  </g>
}

fn press_key(piece: Piece, event: KeyEvent) {
  // The next piece takes over this handle, and a second press would remove that too.
  if delete_key.press_on(:piece(piece), event) { return Window.focus("drawing-board") }

  reach = F64(grid)
  match event.key {
    "ArrowLeft" => layout.nudge(piece, Vector { x: -reach })
    "ArrowRight" => layout.nudge(piece, Vector { x: reach })
    "ArrowUp" => layout.nudge(piece, Vector { y: -reach })
    "ArrowDown" => layout.nudge(piece, Vector { y: reach })
    else => return
  }

  event.prevent_default()
  event.stop_propagation()
}

// A side's length, which can be pulled out into a new corner.
view SideLabel(side: Size) {
  live has_room = editor.plan.square.corners.size < most_corners

  if side >= editor.plan.square.corners.size { return }

  (from, to) = editor.plan.square.side(side)

  <g
    class="handle side-label"
    role="button"
    tabindex="0"
    aria-label="Add a corner to side {side + 1}"
    aria-disabled={not @has_room}
    transform="{drawing.placed((from + to) / 2.0)} scale({@scale})"
    on.pointerdown={if @has_room { @pressed = :side(side) }}
    on.keydown.enter={if @has_room { layout.add_corner(side) }}
  >
    <rect x="-135" y="-48" width="270" height="96" rx="48"/>
    <text y="21">{wording.meters((to - from).length())}</text>
  </g>
}
