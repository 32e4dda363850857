// Has the browser keep the cake, and fetches it back. It goes in a file, since a whole bag's worth
// takes megabytes, and a file is written without holding up the page.
import widgets/toasts
import ./controls/dials { Dials }
import ./keepsake { LastCake }
import ./studio { Change, Studio }

const cake_key = "icing-cake"

// This holds the time of the person's last work, in any tab. Only the tab that they did it in may
// save. Work is piping, melting, scraping, swapping, taking or putting back, or changing a setting.
const change_key = "icing-changed-at"

// This leaves a second for the writing, before what's kept is two seconds old.
const pause_between_saves = 1s

// A browser that doesn't answer mustn't keep the page from starting.
const longest_fetch = 10s

const withheld_notice = "The browser hasn’t handed over your cake, so this visit won’t be kept. "
  + "A reload may bring the last cake back."

var last_cake = LastCake.awaited

// Nothing is kept for someone who has only watched.
var worked_at: Int? = none
var pressed_at: Int? = none
var opened_at = next_time()

// A stand or a bag that has only moved isn't worth megabytes, until the tab is hidden.
type Need = saved | when_hidden | soon

var need = Need.soon
var next_save = Clock.monotonic()
var has_warned = false

// Choosing what was already chosen, or a press that does nothing, isn't work. It still starts the
// keeping of a new cake, unless there's been work in another tab since this one opened.
pub fn start() {
  if @last_cake is not :back(_, _) { count_work(@opened_at) }
}

pub fn note_work() { count_work(next_time()) }

// A press with Pipe is only work once it has piped something. It then counts from when it began,
// since its last drops may not leave the bag until the tab has been hidden and shown again.
pub fn note_press() { @pressed_at = next_time() }

pub fn forget_press() { @pressed_at = none }

pub fn count_press() {
  if @pressed_at is some(time) { count_work(time) }
}

fn count_work(time: Int) {
  if @worked_at is some(latest) and latest >= time { return }
  @worked_at = time
  @need = :soon
  _ = hold_keeping()
}

pub fn note(change: Change) {
  match change {
    :nothing => {}
    :motion => if @need is :saved { @need = :when_hidden }
    :icing => @need = :soon
  }
}

// Returns whether this is the tab that was last worked in, and sees that the others know it.
fn hold_keeping() -> Bool {
  // A cake that the browser hasn't handed over may still be whole, so nothing may replace it.
  if @last_cake is :awaited | :withheld { return false }
  time = @worked_at else return false
  if last_change() is some(last) and last >= time { return last == time }
  is_announced = Storage.set(:local, change_key, "{time}")
  if not is_announced { warn() }
  is_announced
}

fn last_change() -> Int? { Storage.get(:local, change_key)?.to_int() }

// This is later than any work so far, even if the clock has been put back.
fn next_time() -> Int {
  max(Clock.now().ms(), (last_change() else 0).saturating_add(1))
}

pub fn is_due() -> Bool {
  @need is :soon and not write.running and Clock.monotonic() >= @next_save
}

pub fn save(studio: Studio, dials: Dials) {
  if @need is :saved or not hold_keeping() { return }
  @need = :saved
  @next_save = Clock.monotonic() + pause_between_saves
  write(Files.from_bytes("cake", "application/octet-stream", studio.keepsake(dials)))
}

action write(file: File) {
  overlap if running

  if await Storage.set_file(cake_key, file) { return }
  @need = :soon
  warn()
}

fn warn() {
  if not @has_warned {
    toasts.show("This browser can’t keep your cake.", kind: :warning)
  }

  @has_warned = true
}

pub fn bring_back(edit studio: Studio) -> LastCake {
  outcome = studio.bring_back(await fetch_in_time()) catch reason { reason }
  @last_cake = outcome
  match outcome {
    :withheld => toasts.show(withheld_notice, kind: :warning, duration: 0s)
    :damaged => toasts.show("The last cake couldn’t be brought back.", kind: :warning)
    // A cake brings its own settings, in place of any that were chosen during the wait.
    :back(_, _) => @worked_at = none
    :awaited | :bare => {}
  }

  outcome
}

// Returns the cake's bytes, or fails with the reason that there are none.
fn fetch_in_time() -> List<u8> {
  await race(
    () => await fetch(),
    () => {
      await sleep(longest_fetch)
      fail LastCake.withheld
    },
  )
}

fn fetch() -> List<u8> {
  match await Storage.get_file(cake_key) {
    :found(file) => await Files.read_bytes(file) else fail LastCake.damaged
    :missing => fail LastCake.bare
    // A browser that allows no storage at all had no last cake.
    :failed(_) => fail if last_change() is none { LastCake.bare } else { LastCake.withheld }
  }
}
