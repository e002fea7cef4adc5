// What can be done with the parade as a whole.
import icons { Icon }
import uploads
import widgets/menus
import ../rules/example
import ../state/plan_files { Replacement }

pub view ParadeMenu() {
  <menus.Popover class="ghost" popup_label="Parade">
    view label() { <Icon name={icons.folder_open}/>"Parade" }
    <div class="choices">
      <button
        class="ghost"
        on.click={start_over(:parade(example.blank_parade()), "Start a blank parade?")}
      >
        <Icon name={icons.file_plus}/>"Start a blank parade"
      </button>
      <button
        class="ghost"
        on.click={start_over(:parade(example.memorial_parade()), "Load the example?")}
      >
        <Icon name={icons.landmark}/>"Load the example"
      </button>
      <button class="ghost" on.click={start_over(:empty_track, "Start an empty track?")}>
        <Icon name={icons.eraser}/>"Clear the commands"
      </button>
      <hr/>
      <button
        class="ghost"
        on.click={
          menus.close_popover()
          plan_files.download()
        }
      >
        <Icon name={icons.download}/>"Save to a file"
      </button>
      <uploads.FileButton
        class="ghost"
        accept=".json"
        multiple={false}
        on.files={
          menus.close_popover()
          for file in value { plan_files.open(file) }
        }
      >
        <Icon name={icons.upload}/>"Open a file"
      </uploads.FileButton>
      <small>"Your work is also kept in this browser as you go."</small>
    </div>
  </menus.Popover>
}

fn start_over(replacement: Replacement, question: Text) {
  menus.close_popover()
  plan_files.switch_to(replacement, question)
}
