// Why a request was rejected. The client gets "ERR", the reason's name and the quoted message.
// README.md tells users what each reason means, so keep its table in step.
import json

// `restart` follows a PUBLISH or a CORRECT that changes a page or a remembered choice, or leaves an
// exclusion no longer listed (`Cursor.resume`). It's also given if the menu that the search last
// saw has been dropped (held.stet).
pub type Reason =
  | command      // There's no such command, or the line isn't UTF-8.
  | bad          // An argument is missing, malformed or out of range, or the line is too long.
  | token        // The token is wrong.
  | login        // The command is for an owner who has logged in.
  | missing      // There's no such thing.
  | quota        // A draft or a menu would be too large, or a search would remember too much.
  | conflict     // The draft has been edited since the revision that the owner named.
  | invalid      // The draft can't be published as it is, or the correction doesn't fit the menu.
  | unlisted     // The menu doesn't list an exclusion, and the search doesn't allow that.
  | no_search    // The connection has no search to go on with.
  | restart      // The search has ended, because its results may not hold on the latest menu.
  | unavailable  // The dish is blank, or isn't served at the search's mealtime.
  | limits       // No order with the diner's choices obeys the limits on options and swaps.
  | unsuitable   // Every one that does has something that's excluded or unknown.
  | budget       // Every one that's left costs too much.
  | try_later    // The server can't do it now, and nothing was changed.
  | unsure       // The change may or may not have been saved.

pub data Rejection { reason: Reason, message: Text }

pub fn Rejection.new(reason: Reason, take message: Text) -> Rejection {
  Rejection { reason, message }
}

pub fn Rejection.line(self) -> Text { "ERR {@reason.name} {json.quote(@message)}" }

// The client may be guessing tokens, or speaking another protocol whose lines mustn't be run.
pub fn Rejection.ends_connection(self) -> Bool { @reason is :command | :token }
