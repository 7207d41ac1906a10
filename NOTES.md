# Notes

## Open questions about the spec
- **May a seat's dates be changed after a vote that they affect?** Here they may not, since the vote would stop adding up. So a resignation that the clerk hears of late can be dated no earlier than the last vote that counted the member, and a member who was left out can't be added for a date that has a vote. The alternative is to allow it, and mark those votes as in doubt.
- **May a vote that was entered wrongly be mended?** The spec gives no way, so a vote is final. So is the order of entry: once an adoption or an approval is entered, a vote that should have come before it may be refused for good.
- **"A later meeting" than which?** Here it's one on a later date than the meeting that approved the minutes, which is the stricter reading.
- **Does every amendment need a vote before the final one?** Here approval waits for each one whose passage is unchanged, and nobody can withdraw one. That includes one that would now leave the minutes empty or too long. An amendment whose passage has since changed is shown as outdated, and doesn't hold up approval.
- **May a meeting adopt a proposal that was sent after its date?** Here it may, by any length of time, so that what was moved aloud can be entered afterward. The record shows both dates. The alternative is to refuse it, or to allow only a few days.
- **Is 5,000,000 bytes a month the right allowance for a member's proposals?** The spec gives none. It's enough to reword a million bytes of minutes twice.
- **May the clerk still revise a draft once an amendment is adopted?** Here they may not, so that they can't undo it.

## Rules that must always hold
1. A vote counts each member who was seated on its date exactly once, and nobody else.
2. Approved wording changes only by a correction that carried at a later meeting.
3. An amendment never overwrites wording that it wasn't written against. So it quotes a passage of the version that was current, and a passage's id is never shared or used again.
4. Every version and every vote stays readable, just as it was recorded. That includes the minutes as first approved. Versions are numbered without gaps, and the last is the current one.
5. An amendment takes effect, and minutes are approved, only by a recorded vote that carried.
6. Only clerks keep seats, draft minutes and enter votes, and only seated members propose changes.
7. When minutes are approved, each amendment has been voted on, been outdated by an adopted one, or lapsed by name in that vote. One that was sent before that meeting's date began never lapses. Amendments are only to drafts, and corrections only to approved minutes.
8. No member can fill the store. Their proposals take at most 5,000,000 bytes in a calendar month, in UTC, on all minutes together.
9. No vote on a draft is dated after the vote that approved it.
10. No name that a member has had is ever lost.

## Other rules that a user would notice
- A term includes its first and last days. A member whose terms overlap still has one vote.
- "Today", for who may propose, is the date in UTC. A vote can be entered once its meeting's date has begun anywhere on Earth, and at any time after.
- A vote without a quorum is recorded as lost. One on a date when nobody was seated is refused.
- A proposal gets one vote. An outdated one can still be voted down, unless it's an amendment and the minutes have been approved. A lost vote to approve leaves the minutes in draft.
- An amendment that a clerk's revision outdated, in data from when that was allowed, stays outdated and needs no vote.
- Minutes may be amended and approved at their own meeting or a later one. A vote that carries can't be dated before the one that adopted the current wording, though one that's lost can.
- A meeting's date and title are fixed once a vote is taken at it, or on its minutes.
- Members and meetings are never deleted. A former member can read until a clerk revokes their token.
- A clerk sees each token that they issue, so clerks are trusted not to propose in a member's name.
- A change is refused if it would leave no passages, or replaces a passage with the same words.
- Toward a member's monthly allowance, a proposal counts the passage that it quotes and each that it adds, at their bytes plus 100 each. Past it, they get 409 `over_allowance` until the next month.
- Minutes have up to 5,000 passages and 1,000,000 bytes, and a passage up to 20,000 bytes. A name or a title has up to 400 bytes, and a motion 4,000. A member has up to 100 terms, and may make 200 proposals on one meeting's minutes. A request's body is up to 256 KiB, or 8 MB for a first draft.
