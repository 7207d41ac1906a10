# Notes

## Open questions about the spec
- **May a seat's dates be changed after a vote that they affect?** Here they may not, since the vote would stop adding up. So a resignation that the clerk hears of late can be dated no earlier than the last vote that counted the member.
- **May a vote that was entered wrongly be mended?** The spec gives no way, so a vote is final.
- **"A later meeting" than which?** Here it's one on a later date than the meeting that approved the minutes, which is the stricter reading.
- **Does every amendment need a vote before the final one?** Here approval waits for each one that could still be adopted, even one proposed after the approving meeting, and nobody can withdraw one. An amendment whose passage has since changed is shown as outdated, and doesn't hold up approval.
- **May the clerk still revise a draft once an amendment is adopted?** Here they may not, so that they can't undo it.

## Rules that must always hold
1. A vote counts each member who was seated on its date exactly once, and nobody else.
2. Approved wording changes only by a correction that carried at a later meeting.
3. An amendment never overwrites wording that it wasn't written against.
4. Every version and every vote stays readable, just as it was recorded. That includes the minutes as first approved.
5. An amendment takes effect, and minutes are approved, only by a recorded vote that carried.
6. Only clerks keep seats, draft minutes and enter votes, and only seated members propose changes.
