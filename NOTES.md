# Notes

## Open questions about the spec
- **Should a vote's body be allowed past 256 KiB?** Here it isn't, so an approval can name about 6,400 lapsing amendments beside a roll of 1,000. More than that would block it. That takes over 30 members who each send their 200 late. The alternative is to give that route a larger body.

## Rules that must always hold
1. A vote counts each member who was seated on its date exactly once, and nobody else.
2. Approved wording changes only by a correction that carried at a later meeting.
3. An amendment never overwrites wording that it wasn't written against. So it quotes a passage of the version that was current, and a passage's id is never shared or used again.
4. Every version and every vote stays readable, just as it was recorded. That includes the minutes as first approved. Versions are numbered without gaps, and the last is the current one.
5. An amendment takes effect, and minutes are approved, only by a recorded vote that carried.
6. Only clerks keep seats, draft minutes and enter votes, and only seated members propose changes.
7. When minutes are approved, each amendment has been voted on, been outdated by an adopted one, or lapsed by name in that vote. One that was sent before that meeting's date began never lapses. Amendments are only to drafts, and corrections only to approved minutes.
8. No member can fill the store. Their proposals take at most 5,000,000 bytes in a calendar month, in UTC, on all minutes together.
9. No vote on a draft is dated after the vote that approved it.
10. No name that a member has had is ever lost.

## Other rules that a user would notice
- A term includes its first and last days. A member whose terms overlap still has one vote.
- Seats can't be changed across a recorded vote. So a resignation that the clerk hears of late can be dated no earlier than the last vote that counted the member, and a member who was left out can't be added for a date that has a vote.
- A vote is final once it's entered, and so is the order of entry: a vote that should have come before another may be refused for good. So enter an approval before any later meeting's vote on that draft.
- "Today", for who may propose, is the date in UTC. A vote can be entered once its meeting's date has begun anywhere on Earth, and at any time after.
- A vote without a quorum is recorded as lost. One on a date when nobody was seated is refused.
- A proposal gets one vote. An outdated one can still be voted down, unless it's an amendment and the minutes have been approved. A lost vote to approve leaves the minutes in draft.
- Nobody can withdraw an amendment. An open one holds up approval even if it would now leave the minutes empty or too long.
- A meeting may adopt a proposal that was sent after its date, by any length of time. The record shows both dates.
- The clerk can't revise a draft once an amendment is adopted. A revision that's refused for that, or for any other reason, gets that refusal and not `amendments_open`.
- "A later meeting", for a correction, is one on a later date than the meeting that approved the minutes.
- Minutes may be amended and approved at their own meeting or a later one. A vote that carries can't be dated before the one that adopted the current wording, though one that's lost can.
- A meeting's date and title are fixed once a vote is taken at it, or on its minutes.
- Members and meetings are never deleted. A former member can read until a clerk revokes their token.
- A clerk sees each token that they issue, so clerks are trusted not to propose in a member's name.
- A change is refused if it would leave no passages, or replaces a passage with the same words.
- Data from before rules 7, 9 and 10 stands as it is. An amendment that a clerk had outdated stays so and needs no vote, a vote keeps its date, and a name that had been replaced isn't among the former names.
- Toward a member's monthly allowance, a proposal counts the passage that it quotes and each that it adds, at their bytes plus 100 each. Past it, they get 409 `over_allowance` until the next month.
- Minutes have up to 5,000 passages and 1,000,000 bytes, and a passage up to 20,000 bytes. A name or a title has up to 400 bytes, and a motion 4,000. A member has up to 100 terms, and may make 200 proposals on one meeting's minutes. A request's body is up to 256 KiB, or 8 MB for a first draft.
