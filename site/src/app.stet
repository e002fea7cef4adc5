// The page's frame, and what goes in it for each section.
import widgets/dialog
import widgets/tabs
import widgets/toasts
import widgets/tooltips
import ./state/choice
import ./state/editor
import ./state/entries
import ./state/keys
import ./state/sections
import ./state/sound { Band, BrowserBand }
import ./views/calling_card { CallingCard, CardDesk }
import ./views/findings { Findings }
import ./views/finish { Finish }
import ./views/guide { Guide }
import ./views/inspector { Inspector }
import ./views/masthead { Masthead }
import ./views/pace_fields { ColumnFields, PaceFields }
import ./views/palette { Palette }
import ./views/preview { Preview }
import ./views/roster { Roster }
import ./views/square_editor { SquareEditor }
import ./views/square_fields { SquareFields }
import ./views/track_strip { TrackStrip }
import ./views/tradition_table { TraditionNotes, TraditionTable }
import ./views/transport { Transport }

with Band = BrowserBand {}

view Page() {
  <div
    class="app"
    on.keydown={keys.press(event)}
    on.pointerdown={entries.hold_still()}
    on.mousedown={entries.hold_still()}
  >
    <Masthead/>
    if editor.is_unreadable {
      <p class="alert warning" role="alert">
        "The parade that was saved here couldn't be read, so this is the example."
      </p>
    }
    <main class.screen-only={sections.current.has_timeline}>
      <tabs.Panel id="sections" class="workspace">
        match sections.current {
          :rehearsal => {
            <Preview/>
            <Sidebar><Findings/><Guide/></Sidebar>
          }
          :square => {
            <SquareEditor/>
            <Sidebar><SquareFields/><Findings/></Sidebar>
          }
          :ranks => {
            <Roster/>
            <Sidebar><PaceFields/><ColumnFields/><Findings/></Sidebar>
          }
          :tradition => {
            <TraditionTable/>
            <Sidebar><TraditionNotes/></Sidebar>
          }
          :finish => <Finish/>
          :card => <CardDesk/>
        }
      </tabs.Panel>
      if sections.current.has_timeline {
        <section class="timeline" aria-label="Timeline">
          <Transport/><TrackStrip/><Palette/>
        </section>
      }
    </main>

    // Printing from a section that isn't meant for paper gives the card.
    if sections.current.has_timeline { <div class="paper-only"><CallingCard/></div> }
    <dialog.ConfirmDialog/>
    <toasts.ToastList/>
    <tooltips.Tooltips/>
  </div>
}

// The command that's chosen always comes first.
view Sidebar(children: view()) {
  task show_chosen {
    restart on choice.command

    if choice.command is not none { Window.scroll("sidebar", 0, 0) }
  }

  <aside id="sidebar" class="sidebar">
    if choice.command is some(position) and editor.cues.get(position) is some(cue) {
      <Inspector cue={cue}/>
    }
    children()
  </aside>
}
