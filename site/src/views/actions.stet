// The buttons that act on the whole cake.
import browser
import icons { Icon }
import widgets/toasts
import ../session

action save_picture() {
  skip if running

  canvas = document.element("canvas")
  picture = await canvas.blob("image/png") else {
    toasts.show("This browser couldn’t make the picture.", kind: :error)
    return
  }

  Files.download(File([picture], "cake.png", type: "image/png"))
}

pub view Actions() {
  <div class="actions">
    <button aria-pressed={session.is_overhead} on.click={session.toggle_overhead()}>
      <Icon name={icons.eye}/>
      "From above"
    </button>
    <button on.click={save_picture()}><Icon name={icons.camera}/>"Save a picture"</button>
    <button
      class="scrape"
      class.primary={session.report.activity is :empty}
      disabled={session.report.tally.laid_down == 0}
      on.click={session.scrape()}
    >
      <Icon name={icons.rotate_ccw}/>
      "Scrape it back into the bag"
    </button>
  </div>
}
