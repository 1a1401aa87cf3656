// All restaurants share the processors and the store, which serve work in the order that it comes.
// So each restaurant waits in lines of its own first, and only a little of its work is ever ahead
// of another's.
import tasks
import server/slots
import ./names { Name }
import ./rejection { Rejection }

const max_wait = 30s

// Each kind has its own line, so that diners can't hold up a correction. `at_once` is how many one
// restaurant may have under way. Edits are quick, and those that are made together share one sync.
pub table Work | at_once: Int {
  menu_lookup  | 1
  page         | 4
  draft_lookup | 1
  entry        | 32
  whole_menu   | 1
}

pub fn in_turn<R>(restaurant: Name, work: Work, run: fn() -> R fails Rejection) -> R {
  slots.run_when_free("{restaurant} {work.name}", () => work.at_once, max_wait, () => {
    // Let the rest of a crowd line up. Otherwise work that never waits would never form a line.
    _ = tasks.sleep(0s)
    run()
  }) else fail Rejection(:try_later, "{restaurant} is busy")
}
