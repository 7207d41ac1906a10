// Votes may be entered in any order, but none may be dated before what it acts on. These are all of
// the checks that refuse one as `out_of_order`. They're separate since other refusals come between
// them.
import error
import time { Date }
import ./minutes { Minutes }
import ./proposal { Proposal }
import ./refusals
import ./state { State }

// Any vote on a meeting's minutes, carried or lost, is taken at that meeting or a later one.
pub fn check_vote(state: State, minutes_of: Str, date: Date) {
  meeting = error.found(state.meetings.get(minutes_of))
  if date < meeting.date { fail refusals.of(:later_minutes) }
}

// An adoption follows the vote that put in its passage. Votes on other passages don't matter.
pub fn check_adoption(state: State, minutes_of: Str, proposal: Proposal, date: Date) {
  if state.names_later_passage(minutes_of, proposal, date) { fail refusals.of(:later_passage) }
}

// An approval that carries follows every standing vote on its draft.
pub fn check_approval(state: State, minutes_of: Str, minutes: Minutes, date: Date) {
  // The adoption that made the current version was the last to be entered, but another may have a
  // later date. `has_vote_after` covers them all, so this first test only picks a clearer message.
  if minutes.current.origin is :adopted(adoption) and date < adoption.date {
    fail refusals.of(:later_wording)
  }

  if state.has_vote_after(minutes_of, date) { fail refusals.of(:later_vote) }
}
