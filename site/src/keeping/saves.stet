// When the cake is saved.
import ./shelf
import ../controls/dials { Dials }
import ../studio { Change, Studio }

// This leaves a second for the writing, before what's kept is two seconds old.
const pause_between_saves = 1s

// A stand or a bag that has only moved isn't worth megabytes, until the tab is hidden.
type Need = saved | when_hidden | soon

var need = Need.soon
var next_save = Clock.monotonic()

pub fn ask_soon() { @need = :soon }

pub fn ask_for(change: Change) {
  match change {
    :nothing => {}
    :motion => if @need is :saved { @need = :when_hidden }
    :icing => ask_soon()
  }
}

pub fn is_up_to_date() -> Bool { @need is :saved }

pub fn is_due() -> Bool {
  @need is :soon and not write.running and Clock.monotonic() >= @next_save
}

pub fn save(studio: Studio, dials: Dials) {
  @need = :saved
  @next_save = Clock.monotonic() + pause_between_saves
  write(Files.from_bytes("cake", "application/octet-stream", studio.keepsake(dials)))
}

action write(file: File) {
  overlap if running

  if not await shelf.store_cake(file) { ask_soon() }
}
