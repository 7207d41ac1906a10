// Entering a vote.
import error
import time
import server/saved_state { Tx }
import ./refusals
import ./roll { Roll }
import ./state { seated_on, State }
import ./vote { Subject, Vote }

// The register doesn't know the council's time zone, and none is further ahead of UTC than this.
const earliest_zone_offset = 14h

// Records a vote that was taken at this meeting, and returns its id.
pub fn enter(
  edit state: State,
  edit tx: Tx,
  meeting_id: Str,
  subject: Subject,
  roll: Roll,
) -> Text {
  date = error.found(state.meetings.get(meeting_id)).date
  if date > time.date(tx.now + earliest_zone_offset) {
    fail error.conflict("that meeting hasn't been held yet", code: "meeting_not_held")
  }

  seated = seated_on(state.members, date)
  if seated.is_empty() {
    fail error.conflict("nobody was seated then", code: "nobody_seated")
  }

  if roll.miscount(seated) is some(miscount) { fail refusals.of_miscount(miscount) }

  id = tx.new_id()
  vote = Vote { meeting_id, date, subject, roll, entered_by: tx.user_id, entered_at: tx.now }
  state.votes.insert(id, vote)
  id
}
