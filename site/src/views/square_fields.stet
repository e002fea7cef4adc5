// The square's size, its landmarks, and the way that the parade faces at the start.
import icons { Icon }
import ../rules/square { Bearing, Kind, Piece }
import ../rules/vector { compass_point }
import ../state/choice
import ../state/editor
import ../state/layout
import ../state/typed { Field, Meters }
import ./number_field { NumberField }
import ./slider { Slider }
import ./wording

pub view SquareFields() {
  live square = editor.plan.square
  live size = @square.bounds().size()

  <section>
    <h2>"The square"</h2>
    <p class="muted">
      "Drag a corner, a landmark or the gold starting point. Pull on a side's length to add a corner."
      if editor.plan.is_pegged() { " Drag a peg, and the route follows." }
    </p>
    <div class="size">
      <LengthField label="Width in meters" field={:width} length={@size.x}/>
      <LengthField label="Depth in meters" field={:depth} length={@size.y}/>
    </div>
    <Slider
      label="Form up facing"
      reading="{compass_point(F64(@square.bearing))}, {@square.bearing}°"
      number={@square.bearing}
      least={0}
      most={355}
      by_steps_of={5}
      on.slide={face(value)}
    />
    <div class="kinds">
      for kind in Kind.all {
        <button
          class="small"
          aria-label="Add a {kind.label.lower_ascii()}"
          on.click={layout.add_landmark(kind)}
        >
          <Icon name={icons.plus}/>{kind.label}
        </button>
      }
    </div>
  </section>
  if choice.piece is some(piece) and @square.can_remove(piece) { <PieceFields piece={piece}/> }
}

fn face(bearing: Bearing) {
  editor.change(plan => plan.square.bearing = bearing, group: "bearing")
}

view LengthField(label: Str, field: Field, length: F64) {
  live shown: Text = if Meters.of(length / 100.0) is some(meters) { "{meters}" } else { "" }

  <label>
    {label}
    <NumberField class="number" field={field} shown={@shown} inputmode="decimal"/>
  </label>
}

view PieceFields(piece: Piece) {
  <section>
    <header>
      <h2>{layout.name_of(piece)}</h2>
      <button class="small" on.click={layout.remove(piece)}>
        <Icon name={icons.trash_2}/>"Remove"
      </button>
    </header>
    if piece is :landmark(index) and editor.plan.square.landmarks.get(index) is some(landmark) {
      <Slider
        label="Across"
        reading={wording.meters(F64(landmark.radius * 2))}
        number={landmark.radius}
        least={25}
        most={600}
        by_steps_of={25}
        on.slide={layout.resize_landmark(index, value)}
        on.focus={choice.choose_piece(piece)}
      />
    }
  </section>
}
