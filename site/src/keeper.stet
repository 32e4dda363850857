// Has the browser keep the cake, and fetches it back. It goes in a file, since a whole bag's worth
// takes megabytes, and a file is written without holding up the page.
import widgets/toasts
import ./controls/dials { Dials }
import ./studio { Change, Homecoming, Studio }

const cake_key = "icing-cake"

// This holds the time of the last change in any tab that's keeping its cake. Only the tab that made
// that change may save.
const change_key = "icing-changed-at"

// This leaves a second for the writing, before what's kept is two seconds old.
const pause_between_saves = 1s

// A browser that doesn't answer mustn't keep the page from starting.
const longest_fetch = 10s

// Nothing is kept for someone who has only watched.
var is_keeping = false
var changed_at = Clock.now().ms()
var is_saved = false

// A stand or a bag that has only moved isn't worth megabytes, until the tab is hidden.
var can_wait = false
var next_save = Clock.monotonic()
var has_warned = false

// Choosing what was already chosen starts the keeping, but doesn't outrank another tab's change.
pub fn start() {
  if @is_keeping { return }
  @is_keeping = true
  if last_change() is some(other) and other > @changed_at { return }
  announce_change()
}

pub fn note(change: Change) {
  if change is :nothing { return }
  @is_saved = false
  if change is :motion { return }
  @can_wait = false
  if change is :falling { return }
  @changed_at = Clock.now().ms()
  if @is_keeping { announce_change() }
}

fn announce_change() {
  if not Storage.set(:local, change_key, "{@changed_at}") { warn() }
}

fn last_change() -> Int? { Storage.get(:local, change_key)?.to_int() }

pub fn is_due() -> Bool {
  not @can_wait and not write.running and Clock.monotonic() >= @next_save
}

pub fn save(studio: Studio, dials: Dials) {
  if not @is_keeping or @is_saved or last_change() != @changed_at { return }
  (@is_saved, @can_wait) = (true, true)
  @next_save = Clock.monotonic() + pause_between_saves
  write(Files.from_bytes("cake", "application/octet-stream", studio.keepsake(dials)))
}

action write(file: File) {
  overlap if running

  if await Storage.set_file(cake_key, file) { return }
  (@is_saved, @can_wait) = (false, false)
  warn()
}

fn warn() {
  if not @has_warned {
    toasts.show("This browser can’t keep your cake.", kind: :warning)
  }

  @has_warned = true
}

pub fn bring_back(edit studio: Studio) -> Homecoming {
  fetched = await race(
    () => await fetch(),
    () => {
      await sleep(longest_fetch)
      Fetched.unreadable
    },
  )

  homecoming: Homecoming = match fetched {
    :found(written) => studio.bring_back(written)
    :nothing => :bare
    :unreadable => :damaged
  }

  if homecoming is :damaged {
    toasts.show("The last cake couldn’t be brought back.", kind: :warning)
  }

  homecoming
}

type Fetched = found(List<u8>) | nothing | unreadable

fn fetch() -> Fetched {
  match await Storage.get_file(cake_key) {
    :found(file) => :found(await Files.read_bytes(file) else return :unreadable)
    :missing => :nothing
    // A browser that allows no storage at all had no last cake.
    :failed(_) => if last_change() is none { :nothing } else { :unreadable }
  }
}
