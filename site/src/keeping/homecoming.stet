// Fetches the last cake as the page opens.
import widgets/toasts
import ./shelf
import ../keepsake { LastCake }
import ../studio { Studio }

// A browser that doesn't answer mustn't keep the page from starting.
const longest_fetch = 10s

const withheld_notice = "The browser hasn’t handed over your cake, so this visit won’t be kept. "
  + "A reload may bring the last cake back."

// Puts the last cake on the stand, or tells the person if it can't be had.
pub fn bring_back(edit studio: Studio) -> LastCake {
  last_cake = studio.bring_back(await fetch_in_time()) catch reason { reason }
  match last_cake {
    :withheld => toasts.show(withheld_notice, kind: :warning, duration: 0s)
    :damaged => toasts.show("The last cake couldn’t be brought back.", kind: :warning)
    :awaited | :bare | :back(_, _) => {}
  }

  last_cake
}

// Returns the cake's bytes, or fails with the reason that there are none.
fn fetch_in_time() -> List<u8> {
  await race(
    () => await fetch(),
    () => {
      await sleep(longest_fetch)
      fail LastCake.withheld
    },
  )
}

fn fetch() -> List<u8> {
  match await Storage.get_file(shelf.cake_key) {
    :found(file) => await Files.read_bytes(file) else fail LastCake.damaged
    :missing => fail LastCake.bare
    // A browser that allows no storage at all had no last cake.
    :failed(_) => fail if shelf.last_work() is none { LastCake.bare } else { LastCake.withheld }
  }
}
