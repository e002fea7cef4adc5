// Adding, moving and removing the pieces of the square.
import ../rules/square { Kind, LandmarkRadius, Piece, on_the_grid }
import ../rules/vector { Vector }
import ./choice
import ./editor { Grip }
import ./entries

pub live is_dragging = editor.hold is some(:piece(_))

pub fn pick_up(shown: Piece, pointer: Vector) {
  piece = if shown is :peg(call) { Piece.peg(entries.enter_and_find(call)) } else { shown }
  choice.choose_piece(piece)
  if editor.plan.spot_of(piece) is not none { editor.begin_draft(:piece(Grip { pointer })) }
}

pub fn pull_corner(side: Size, pointer: Vector) {
  editor.begin_draft(:piece(Grip { pointer, side }))
  choice.choose_piece(
    editor.try_draft(plan => plan.square.split_side(side)) else return editor.drop_draft()
  )
}

pub fn drag_to(pointer: Vector) {
  (some(piece), some(:piece(grip))) = (choice.piece, editor.hold) else return
  moved = pointer - grip.pointer
  _ = editor.try_draft(plan => {
    if grip.side is some(side) { _ = plan.square.split_side(side) }
    spot = plan.spot_of(piece) else return

    // A peg may be off the grid, and a shaky press mustn't snap it on.
    if on_the_grid(moved) != Vector {} { plan.move(piece, spot + moved) }
  })
}

pub fn drop() {
  if @is_dragging { editor.keep_draft() }
}

pub fn put_back() {
  some(:piece(grip)) = editor.hold else return
  editor.drop_draft()

  // Another corner has the new one's number again.
  if grip.side is not none { choice.forget_piece() }
}

pub fn nudge(piece: Piece, offset: Vector) {
  spot = editor.plan.spot_of(piece) else return
  choice.choose_piece(piece)
  editor.change(plan => plan.move(piece, spot + offset), group: "nudge {name_of(piece)}")
}

pub fn name_of(piece: Piece) -> Text {
  match piece {
    :corner(index) => "Corner {index + 1}"
    :landmark(index) => editor.plan.square.landmarks.get(index)?.kind.label else ""
    :start => "Starting point"
    :peg(call) => "Peg {call + 1}"
  }
}

pub fn add_landmark(kind: Kind) {
  choice.choose_piece(editor.attempt(plan => plan.square.add_landmark(kind)) else return)
}

pub fn add_corner(side: Size) {
  choice.choose_piece(editor.attempt(plan => plan.square.split_side(side)) else return)
}

pub fn resize_landmark(index: Size, radius: LandmarkRadius) {
  choice.choose_piece(:landmark(index))
  editor.change(plan => plan.square.landmarks[index].radius = radius, group: "landmark {index}")
}

pub fn remove(piece: Piece) {
  choice.forget_piece()
  editor.change(plan => plan.square.remove(piece))
}
