// The page's frame.
import widgets/toasts
import widgets/tooltips
import ./state/keys
import ./views/masthead { Masthead }
import ./views/palette { Palette }
import ./views/preview { Preview }
import ./views/track_strip { TrackStrip }
import ./views/transport { Transport }

view Page() {
  <div class="app" on.keydown={keys.press(event)}>
    <Masthead>""</Masthead>
    <main><Preview/></main>
    <section class="timeline" aria-label="Timeline"><Transport/><TrackStrip/><Palette/></section>
    <toasts.ToastList/>
    <tooltips.Tooltips/>
  </div>
}
