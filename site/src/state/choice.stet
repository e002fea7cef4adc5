// What the marshal has chosen to work on.
import ../rules/ranks { Ranks }
import ../rules/square { Piece }
import ./editor
import ./entries
import ./sections

type Kind = command | piece

// The member who's waiting for someone to change places with, and the ranks as they stood then.
pub data Swap { member: Size, ranks: Ranks }

// A command, by its position, and a piece of the square can both be chosen at once. `last` says
// which was chosen later, even if that one has since gone.
data Choice {
  command: Size? = none,
  shifts_later: Bool = false,
  piece: Piece? = none,
  last: Kind = :command,
  swap: Swap? = none,
}

var chosen = Choice {}

pub live command = @chosen.command
pub live shifts_later = @chosen.shifts_later
pub live piece = @chosen.piece
pub live swap = @chosen.swap

// A piece counts only under Square.
pub live is_piece_last = @chosen.last == :piece and sections.current == :square

// A number was typed for the choice as it stood, so it's entered before that changes.
fn change(next_of: fn(Choice) -> Choice) {
  entries.enter()
  @chosen = next_of(copy @chosen)
}

// Any typed number has been entered by now, since a command's position can depend on it.
pub fn choose_command(position: Size) {
  @chosen = Choice { ..@chosen, command: position, last: :command }
}

pub fn choose_piece(which: Piece) { change(it => Choice { ..it, piece: which, last: :piece }) }
pub fn set_shifts_later(is_on: Bool) { change(it => Choice { ..it, shifts_later: is_on }) }

pub fn begin_swap(member: Size) {
  change(it => Choice { ..it, swap: Swap { member, ranks: editor.plan.ranks } })
}

// These two close the chosen command's panel.
pub fn close_keeping_typed() { change(it => Choice { ..it, command: none }) }

pub fn close_dropping_typed() {
  entries.drop_for_command()
  forget_command()
}

// These leave anything that's typed in its field.
pub fn forget_command() { @chosen.command = none }
pub fn forget_piece() { @chosen.piece = none }
pub fn forget_swap() { @chosen.swap = none }
