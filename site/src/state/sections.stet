// Which part of the page is open.
import ./choice
import ./editor
import ./layout
import ./playback

pub table Section | label: Str     | has_timeline: Bool {
  rehearsal       | "Rehearsal"    | true
  square          | "Square"       | true
  ranks           | "Ranks"        | true
  tradition       | "Tradition"    | true
  finish          | "Finish"       | false
  card            | "Calling card" | false
}

pub var current = Section.rehearsal

pub fn open(section: Section) {
  if section != @current { choice.close_keeping_typed() }
  layout.put_back()
  editor.drop_draft()
  if not section.has_timeline { playback.pause() }
  @current = section
}
