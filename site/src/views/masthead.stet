// The bar along the top of the page.
import icons { Icon }
import widgets/tabs
import ../state/editor
import ../state/sections { Section }
import ./parade_menu { ParadeMenu }

pub view Masthead() {
  <header class="masthead">
    <Poppy/>
    <hgroup><h1>"Parade Drill Rehearsal"</h1><p>{editor.plan.title}</p></hgroup>
    <nav class="dark">
      <tabs.Tabs
        id="sections"
        aria-label="Sections"
        items={Section.all}
        selected={sections.current}
        on.select={sections.open(value)}
      >
        view label(section) { {section.label} }
      </tabs.Tabs>
    </nav>
    <div class="tools dark">
      <button
        class="ghost icon"
        aria-label="Undo"
        data-tip="Undo"
        disabled={not editor.can_undo}
        on.click={editor.undo()}
      >
        <Icon name={icons.undo_2}/>
      </button>
      <button
        class="ghost icon"
        aria-label="Redo"
        data-tip="Redo"
        disabled={not editor.can_redo}
        on.click={editor.redo()}
      >
        <Icon name={icons.redo_2}/>
      </button>
      <ParadeMenu/>
    </div>
  </header>
}

view Poppy() {
  <svg class="poppy" viewBox="-12 -12 24 24" aria-hidden="true">
    for turn in 0..4 {
      <circle cy="-5" r="6.2" transform="rotate({turn * 90 + 45})"/>
    }
    <circle r="3.4" fill="#14161c"/>
  </svg>
}
