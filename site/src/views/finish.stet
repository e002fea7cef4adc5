// Where every marcher ends up, as a picture and as measurements to chalk on the ground.
import fields
import extra/data_table { column }
import ../rules/rehearsal { Figure }
import ../rules/vector { Bounds, compass_point }
import ../state/editor
import ./drawing
import ./marchers { Marcher, NameTag }
import ./scenery { LandmarkPicture, Paving }
import ./wording

// Lengths are in centimeters. `east` and `south` are from the square's origin.
data Finisher {
  member: Int,
  name: Text,
  east: F64,
  south: F64,
  facing: Text,
  marched: F64,
  longest: Int,
  limit: Int?,
}

Finisher is fields.Fields

live figures = editor.rehearsal.figures(F64(editor.rehearsal.march.last_step()))

fn finisher(figure: Figure) -> Finisher {
  (ranks, member) = (editor.plan.ranks, figure.member)
  offset = editor.plan.square.measure(figure.spot)
  Finisher {
    member,
    name: ranks.name_of(member),
    east: offset.x,
    south: offset.y,
    facing: compass_point(figure.facing),
    marched: F64(editor.rehearsal.march.distance_marched(ranks, member)),
    longest: editor.rehearsal.longest[member],
    limit: ranks.members[member].limit,
  }
}

pub view Finish() {
  live frame = Bounds.around(@figures.map(figure => figure.spot)).padded(140.0)
  live has_halted = editor.rehearsal.march.finish().gait == :halted

  <div class="finish-report">
    <div class="sheet-of-work">
      <header>
        <hgroup>
          <h2>"Where everyone ends up"</h2>
          if not @has_halted {
            <p>"The parade never halts, so this is only where the preview leaves it."</p>
          }
          <p>
            "Measure from Corner {editor.plan.square.origin() + 1}, the furthest north-west"
            if @has_halted { ", and chalk each spot" }
            ". It's marked under Square, and on the card's map."
          </p>
        </hgroup>
      </header>
      <FinishTable/>
    </div>
    <div class="ground">
      <svg viewBox={drawing.view_box(@frame)} role="img" aria-label="The ranks at the finish">
        <Paving square={editor.plan.square}/>
        for i, landmark in editor.plan.square.landmarks key i {
          <LandmarkPicture landmark={landmark}/>
        }
        for figure in @figures { <Marcher figure={figure}/> }
        for figure in @figures { <NameTag figure={figure} ranks={editor.plan.ranks}/> }
      </svg>
    </div>
  </div>
}

view FinishTable() {
  live columns = [
    column("name", "Marcher", width: 140),
    column("east", "East or west", width: 124),
    column("south", "South or north", width: 136),
    column("facing", "Facing", width: 128),
    column("marched", "Marched", width: 108),
    column("longest", "Longest stride", width: 144),
    column("limit", "Limit", width: 80),
  ]
  live rows = @figures.map(figure => finisher(figure))
  live finishers = data_table.table(@rows, row => "{row.member}", @columns, is_paged: false)

  <data_table.Table table={@finishers} label="Finishing places">
    view cell(row, field) {
      match field {
        "east" => "{wording.east_or_west(row.east)}"
        "south" => "{wording.south_or_north(row.south)}"
        "marched" => "{wording.meters(row.marched)}"
        "longest" if row.longest > (row.limit else row.longest) => <b class="danger">
          "{row.longest} cm, too long"
        </b>
        "longest" => "{row.longest} cm"
        "limit" => if row.limit is some(limit) {
          "{limit} cm"
        } else {
          <span class="muted">"none"</span>
        }
        else => "{@finishers.cell_text(row, field)}"
      }
    }
  </data_table.Table>
}
