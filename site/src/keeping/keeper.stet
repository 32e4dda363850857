// Which tab keeps its cake. It's the one where the person last worked, and work is piping, melting,
// scraping, swapping, taking or putting back, or changing a setting.
import ./homecoming
import ./saves
import ./shelf
import ../controls/dials { Dials, Rhythm }
import ../keepsake { LastCake }
import ../studio { Studio }

var last_cake = LastCake.awaited
var opened_at = next_time()

// This is none for someone who has only watched.
var worked_at: Int? = none

// When the last press with Pipe began, unless the bag has flowed by itself since.
var pressed_at: Int? = none

pub fn open(edit studio: Studio) -> LastCake {
  @last_cake = await homecoming.bring_back(edit studio)

  // A cake brings its own settings, in place of any that were chosen during the wait.
  if @last_cake is :back(_, _) { @worked_at = none }
  @last_cake
}

// The person has just worked in this tab.
pub fn take_over() { take_over_as_of(next_time()) }

// Choosing what was already chosen, or a press that does nothing, isn't work. It still starts the
// keeping of a new cake, unless there's been work in another tab since this one opened.
pub fn start_if_cake_is_new() {
  if @last_cake is not :back(_, _) { take_over_as_of(@opened_at) }
}

// A press with Pipe is only work once it has piped something, which `watch_press` looks out for.
pub fn take_over_once_piped() { @pressed_at = next_time() }

// Each frame calls this. The press counts from when it began, since its last drops may not leave
// the bag until the tab has been hidden and shown again. What flows by itself isn't the press's.
pub fn watch_press(rhythm: Rhythm, has_icing_left_bag: Bool) {
  if rhythm is not :by_hand { @pressed_at = none }
  if has_icing_left_bag and @pressed_at is some(time) { take_over_as_of(time) }
}

pub fn save_if_keeping(studio: Studio, dials: Dials) {
  if saves.is_up_to_date() { return }

  // The shelf may have been full, or been cleared, since the work was done.
  announce_work()
  if is_keeping() { saves.save(studio, dials) }
}

fn take_over_as_of(time: Int) {
  if @worked_at is some(latest) and latest >= time { return }
  @worked_at = time
  saves.ask_soon()
  announce_work()
}

// Tells the other tabs of this one's work, unless theirs is later.
fn announce_work() {
  time = work_that_counts() else return
  if shelf.last_work() is some(last) and last >= time { return }
  shelf.store_last_work(time)
}

fn is_keeping() -> Bool {
  work_that_counts() is some(time) and shelf.last_work() == time
}

// A cake that the browser hasn't handed over may still be whole, so no work may replace it.
fn work_that_counts() -> Int? {
  if @last_cake is :awaited | :withheld { none } else { @worked_at }
}

// This is later than any work so far, even if the clock has been put back.
fn next_time() -> Int {
  max(Clock.now().ms(), (shelf.last_work() else 0).saturating_add(1))
}
