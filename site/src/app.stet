// The page's frame.
import widgets/toasts
import widgets/tooltips
import ./state/commands
import ./state/editor
import ./state/keys
import ./views/findings { Findings }
import ./views/inspector { Inspector }
import ./views/masthead { Masthead }
import ./views/palette { Palette }
import ./views/preview { Preview }
import ./views/track_strip { TrackStrip }
import ./views/transport { Transport }

view Page() {
  <div class="app" on.keydown={keys.press(event)}>
    <Masthead>""</Masthead>
    <main><Preview/><Sidebar/></main>
    <section class="timeline" aria-label="Timeline"><Transport/><TrackStrip/><Palette/></section>
    <toasts.ToastList/>
    <tooltips.Tooltips/>
  </div>
}

view Sidebar() {
  <aside class="sidebar">
    if commands.selected is some(position) and editor.cues.get(position) is some(cue) {
      <Inspector cue={cue}/>
    }
    <Findings/>
  </aside>
}
