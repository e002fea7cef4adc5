// The page's frame.
import ./state/editor
import ./views/preview { Preview }
import ./views/track_strip { TrackStrip }
import ./views/transport { Transport }

view Page() {
  <div class="app">
    <header class="masthead">
      <Poppy/>
      <hgroup><h1>"Parade Drill Rehearsal"</h1><p>{editor.plan.title}</p></hgroup>
    </header>
    <main><Preview/></main>
    <section class="timeline" aria-label="Timeline"><Transport/><TrackStrip/></section>
  </div>
}

view Poppy() {
  <svg class="poppy" viewBox="-12 -12 24 24" aria-hidden="true">
    for turn in 0..4 {
      <circle cy="-5" r="6.2" transform="rotate({turn * 90 + 45})"/>
    }
    <circle r="3.4" fill="#14161c"/>
  </svg>
}
