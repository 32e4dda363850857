// What the browser holds for the page. Every tab sees the same shelf.
import widgets/toasts

// The cake goes in a file, since a whole bag's worth takes megabytes, and a file is written without
// holding up the page.
pub const cake_key = "icing-cake"

// This holds the time of the person's last work, in any tab. Its text has to stay as it is, since
// tabs that are still running an older page use it too.
pub const work_key = "icing-changed-at"

var has_warned = false

pub fn last_work() -> Int? { Storage.get(:local, work_key)?.to_int() }

pub fn store_last_work(time: Int) {
  if not Storage.set(:local, work_key, "{time}") { warn_once() }
}

// Returns false if the browser refused it.
pub fn store_cake(file: File) -> Bool {
  is_stored = await Storage.set_file(cake_key, file)
  if not is_stored { warn_once() }
  is_stored
}

fn warn_once() {
  if not @has_warned {
    toasts.show("This browser can’t keep your cake.", kind: :warning)
  }

  @has_warned = true
}
