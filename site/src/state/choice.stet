// What the marshal has chosen to work on.
import ../rules/square { Piece }
import ./entries
import ./sections

type Kind = command | piece

// A command, by its position, and a piece of the square can both be chosen at once. `last` says
// which was chosen later, even if that one has since gone.
data Choice { command: Size? = none, piece: Piece? = none, last: Kind = :command }

var chosen = Choice {}

pub live command = @chosen.command
pub live piece = @chosen.piece

// A piece counts only under Square.
pub live is_piece_last = @chosen.last == :piece and sections.current == :square

pub fn choose_command(position: Size) {
  @chosen = Choice { ..@chosen, command: position, last: :command }
}

pub fn choose_piece(which: Piece) {
  entries.enter()
  @chosen = Choice { ..@chosen, piece: which, last: :piece }
}

// These two close the chosen command's panel.
pub fn close_keeping_typed() {
  entries.enter()
  @chosen.command = none
}

pub fn close_dropping_typed() {
  entries.drop_for_command()
  @chosen.command = none
}

// These two are for when a place in the plan no longer holds what it did.
pub fn forget_piece() { @chosen.piece = none }
pub fn forget_both() { @chosen = Choice { ..@chosen, command: none, piece: none } }
