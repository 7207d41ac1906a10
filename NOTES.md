# Notes

## Open questions about the spec
None.

## Rules that must always hold
1. A vote that isn't void counts each member who was seated on its date exactly once, and nobody else.
2. Approved wording changes only by a correction that carried at a later meeting.
3. An amendment never overwrites wording that it wasn't written against. So it quotes a passage of the version that was current, and a passage's id is never shared or used again.
4. Nothing in the record is lost.
   - Every version, vote and rectification stays readable as it was recorded, including the minutes as first approved. Versions are numbered without gaps, and the last is the current one.
   - Only a rectification replaces a vote's roll, voids it or disputes it. Every earlier roll and every dispute stays readable, and so does who made each rectification, when and why.
   - Every name that a member has had, and every date and title that a meeting has had, stays readable.
5. An amendment takes effect, and minutes are approved, only by a recorded vote that carried. Such a vote is never void.
6. Only clerks keep seats, draft minutes, and enter and rectify votes, and only seated members propose changes.
7. When minutes are approved, each amendment has been voted on, been outdated by an adopted one, or lapsed by name in that vote. One that was sent before that meeting's date began never lapses. A void vote doesn't count here. Amendments are only to drafts, and corrections only to approved minutes.
8. No member can fill the store. Their proposals take at most 5,000,000 bytes in a calendar month, in UTC, on all minutes together.
9. Votes are dated in order. None that carries is dated before a vote that put in the wording that it acts on. None on a draft is dated after the vote that approved it, unless it's void.
10. A rectification never changes any wording, version or approval, or whether a vote carried. A dispute changes no roll either.
11. A respelling changes no words but its matches, and only in that meeting's minutes. It's done whole, in exactly one new version, or it's refused and saves nothing.

## Other rules that a user would notice
Members and meetings:
- A term includes its first and last days. A member whose terms overlap still has one vote.
- Only a rectification changes seats across a vote that isn't void. So a member who was left out of a vote is first added with no terms, and then seated by one.
- A rectification may give a member the terms that they already have. One that would leave a vote with nobody seated has to void it.
- A meeting's date and title are fixed by any vote that's taken at it, or on its minutes, and isn't void.
- A former member can read until a clerk revokes their token.
- A clerk sees each token that they issue, so clerks are trusted not to propose in a member's name.

Changes to the wording:
- "Today", for who may propose, is the date in UTC.
- A change is refused if it would leave no passages, or replaces a passage with the same words.
- Nobody can withdraw an amendment. An open one holds up approval even if it would now leave the minutes empty or too long.
- A revision gets `amendments_open` only if no other refusal applies.
- A respelling gets the first of these refusals that applies: `no_change`, `bad_length`, `already_approved`, `already_amended`, `amendments_open`.

Votes:
- A vote that should have come before another may be refused until that one is void, or for good if it can't be voided. So enter an approval before any later meeting's vote on that draft.
- A vote that's lost may be dated before the one that put in its wording.
- An outdated proposal can still be voted down, unless it's an amendment and the minutes have been approved.
- A carried proposal whose passage a later meeting took out gets `outdated`, unless a later meeting had also put that passage in, when it gets `out_of_order`.

Sizes:
- Minutes have up to 5,000 passages and 1,000,000 bytes, and a passage up to 20,000 bytes. A name or a title has up to 400 bytes, and a motion or a rectification's reason 4,000.
- A member has up to 100 terms, and may make 200 proposals on one meeting's minutes.
- Toward a member's monthly allowance, a proposal counts the passage that it quotes and each that it adds, at their bytes plus 100 each. Past it, they get 409 `over_allowance` until the next month.
- A request's body is up to 256 KiB, or 8 MB (8,000,000 bytes) for a first draft or a rectification. So an approval can name about 6,400 lapsing amendments beside a roll of 1,000.
