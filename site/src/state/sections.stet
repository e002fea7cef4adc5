// Which part of the page is open.
import ./commands

pub table Section | label: Str {
  rehearsal       | "Rehearsal"
  square          | "Square"
  ranks           | "Ranks"
  tradition       | "Tradition"
}

pub var current = Section.rehearsal

pub fn open(section: Section) {
  if section != @current { commands.deselect() }
  @current = section
}
