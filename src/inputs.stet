// What several routes take and check alike.
import error
import json { Json }
import unicode
import server/owned

// A name, a place or a way to reach someone.
pub type Label = Text
  where it.char_count() <= 200 and not unicode.trim(it).is_empty(), "must be 1 to 200 characters"

// Reads a list's `after` and `limit` from the query string.
pub type Paging = owned.Wanted<100>

pub data Added { id: Int }
pub Added is Json

// The clock of a handler's scanner or an agent's desk may be a little ahead of ours.
const clock_slack = 5m

// A bag that was "found" next year would be after everyone's check-in, and a passenger who "checked
// in" two thousand years ago before every bag. Either is a slip that would let wrong bags through.
pub fn check_has_happened(field: Literal, at: Moment) {
  if at < Moment.epoch() or at > Clock.now() + clock_slack {
    fail error.bad_request("{field} must be between 1970 and now")
  }
}
