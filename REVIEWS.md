# Reviews

## 2027-01-07, up to respellings (2823ac4)

**No bug found.**

Tried on the built server:
- Respelling: 1,500 random requests against a separate model, each of Unicode 14's 282,230 assigned characters as a neighbor on either side, and near misses and 1,000,000 matches on the longest minutes. None of the large ones took over 0.1 s.
- Rules that meet: a respelling with open, rejected and adopted amendments, several amendments to one passage, votes entered out of order, and rectifications that fail partway.
- Strangers, members and former members on routes that aren't theirs. Repeated `Idempotency-Key`s, by another caller, on another path and after a restart.
- Unknown and repeated JSON fields, blank and invalid text, dates from 0000 to 9999, huge numbers, and paging with odd limits and cursors.
- Races of respellings, an amendment and an approval, and of votes on rival amendments.
- `kill -9` during writes, which lost nothing that had been answered. A second server on the same data, and a data file that was cut short, emptied or altered: each refused to start.
- 211 versions of the longest minutes, with a restart, and 20,000 open amendments to one draft.

### For the owner to decide
Each follows from README.md, NOTES.md or the ticket, so none counts as a bug. I saw each happen, and each could hurt a user. The worst come first.

1. **A vote that was wrongly entered as carried stands for good, if it changed or approved minutes.** An approval was entered as 2 for and 1 against, when it was really 1 and 2. Voiding it gets `cannot_void`, and its true roll gets `outcome_changed`. It can keep the seats wrong too. An amendment carried with 2 for and 1 absent, and a fourth member, also absent, had been left out. Seating them is refused, since that vote would lose its quorum. Should there be a way to set such a vote aside, in the open?
2. **A meeting can be recorded as adopting words that didn't exist yet.** A correction of "$50" to "$5000", sent on 2027-01-07, was adopted at the meeting of 2026-03-02. A draft that the clerk respelled on 2027-01-07 was approved at that of 2026-02-02. The record shows both dates, but nothing warns. Should this be limited, or marked?
3. **Votes entered in the wrong order can force a false entry.** One amendment carried in February and another in March, and March's was entered first. February's then gets `out_of_order`, and March's can't be voided. The first amendment stays open and blocks approval, until it's voted on again or entered with a wrong date or outcome.
4. **A clerk can lapse a timely amendment by choosing the meeting.** An amendment to the minutes of 2026-12-07 was sent on 2027-01-07, four days before the next meeting. An approval entered at the meeting of 2026-12-07 itself lapsed it, with no vote on it, and can't be voided.
5. **A wrongly entered rejection becomes final once the clerk touches its passage.** After a respelling rewords that passage, voiding the vote gets `cannot_void`, even if the name is respelled back. A respelling may reach many such passages, and nothing warns of it.
6. **A respelling can leave the old spelling with no way to run it again.** An open amendment to another passage had "Smyth" in its new wording. Once adopted, it put "Smyth" back in the minutes, and a second respelling got `already_amended`. This bears on the open question in NOTES.md.
7. **The ticket's rule for a match misses some names and splits some words.** In text written without spaces, 王明 in "王明和王明。" gets `no_change`. A soft hyphen (U+00AD) or a zero-width non-joiner (U+200C) ends a word, so respelling "Ann" to "Bo" turned "Annual", with a soft hyphen after "Ann", into "Boual".
8. **A clerk can propose in a member's name,** with the token that they issued. The proposal looks just like the member's own.
9. **An amendment can't be withdrawn.** With two passages and an amendment to strike each, the second can't be adopted (`bad_length`) but still blocks approval. If it really carried, it can only be entered as lost.
10. **A typo in a meeting's title can't be mended** once a vote there has changed or approved minutes (`contradicts_vote`).
