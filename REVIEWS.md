# Reviews

## 2027-01-07, up to respellings (2823ac4)

**No bug found.**

Tried on the built server:
- Respelling: 1,500 random requests against a separate model, each of Unicode 14's 282,230 assigned characters as a neighbor on either side, and near misses and 1,000,000 matches on the longest minutes. None of the large ones took over 0.1 s.
- Rules that meet: a respelling with open, rejected and adopted amendments, several amendments to one passage, votes entered out of order, and rectifications that fail partway.
- Strangers, members and former members on routes that aren't theirs. Repeated `Idempotency-Key`s, by another caller, on another path and after a restart.
- Unknown and repeated JSON fields, blank and invalid text, dates from 0000 to 9999, huge numbers, and paging with odd limits and cursors.
- Races of respellings, an amendment and an approval, and of votes on rival amendments.
- `kill -9` during writes, which lost nothing that had been answered. A second server on the same data, and a data file that was cut short, emptied or altered: each refused to start.
- 211 versions of the longest minutes, with a restart, and 20,000 open amendments to one draft.

### For the owner to decide
Each follows from README.md, NOTES.md or the ticket, so none counts as a bug. I saw each happen, and each could hurt a user. The worst come first.

1. **A vote that was wrongly entered as carried stands for good, if it changed or approved minutes.** An approval was entered as 2 for and 1 against, when it was really 1 and 2. Voiding it gets `cannot_void`, and its true roll gets `outcome_changed`. It can keep the seats wrong too. An amendment carried with 2 for and 1 absent, and a fourth member, also absent, had been left out. Seating them is refused, since that vote would lose its quorum. Should there be a way to set such a vote aside, in the open?
2. **A meeting can be recorded as adopting words that didn't exist yet.** A correction of "$50" to "$5000", sent on 2027-01-07, was adopted at the meeting of 2026-03-02. A draft that the clerk respelled on 2027-01-07 was approved at that of 2026-02-02. The record shows both dates, but nothing warns. Should this be limited, or marked?
3. **Votes entered in the wrong order can force a false entry.** One amendment carried in February and another in March, and March's was entered first. February's then gets `out_of_order`, and March's can't be voided. The first amendment stays open and blocks approval, until it's voted on again or entered with a wrong date or outcome.
4. **A clerk can lapse a timely amendment by choosing the meeting.** An amendment to the minutes of 2026-12-07 was sent on 2027-01-07, four days before the next meeting. An approval entered at the meeting of 2026-12-07 itself lapsed it, with no vote on it, and can't be voided.
5. **A wrongly entered rejection becomes final once the clerk touches its passage.** After a respelling rewords that passage, voiding the vote gets `cannot_void`, even if the name is respelled back. A respelling may reach many such passages, and nothing warns of it.
6. **A respelling can leave the old spelling with no way to run it again.** An open amendment to another passage had "Smyth" in its new wording. Once adopted, it put "Smyth" back in the minutes, and a second respelling got `already_amended`. This bears on the open question in NOTES.md.
7. **The ticket's rule for a match misses some names and splits some words.** In text written without spaces, 王明 in "王明和王明。" gets `no_change`. A soft hyphen (U+00AD) or a zero-width non-joiner (U+200C) ends a word, so respelling "Ann" to "Bo" turned "Annual", with a soft hyphen after "Ann", into "Boual".
8. **A clerk can propose in a member's name,** with the token that they issued. The proposal looks just like the member's own.
9. **An amendment can't be withdrawn.** With two passages and an amendment to strike each, the second can't be adopted (`bad_length`) but still blocks approval. If it really carried, it can only be entered as lost.
10. **A typo in a meeting's title can't be mended** once a vote there has changed or approved minutes (`contradicts_vote`).

## 2027-01-07, a second look at the same code (69492be)

**One bug found.** It takes a very large council, and no data is lost.

### Bug: minutes with very many outdated amendments to a long passage can never be approved
- **Input.** Seat 1,000 members. Draft minutes with one passage of 20,000 bytes ("word " 4,000 times), and then 40 short ones ("Item 0." to "Item 39."). Each member sends 200 amendments of `{"action": "replace", "passage": 1, "wording": ["x"]}`. All get 201, as they're within every limit in NOTES.md. Adopt the first, which outdates the rest. Then enter an approval of version 2, with everyone for.
- **Right answer.** 201, with the minutes `approved`. The roll adds up and no amendment is open, so it's what README.md calls a proper vote. slow/long_history.stet expects the same of a council of 1,000 that has spent its allowance, but there the amendments quote a short passage.
- **What it did.** 422 `over_cpu` after a second, on every try, and the minutes stayed a `draft`. The message says to "ask for less at once", but there's no less to ask for, and proposals are never removed.
- **Where it starts.** The approval took 0.2 s with 20,000 such amendments and 0.7 s with 90,000. With 120,000 it failed once and then passed, and with 160,000 or 200,000 it always failed. It also failed with 200,000 on a draft of 49 long passages, but took 0.04 s when the long passage was the only one.

### Tried on the built server, and found right
- 20,598 random requests against a separate model of the seats, meetings, drafts, proposals, votes and rectifications, with restarts and kills. Each was accepted or refused as the model said, and all read back the same.
- Data from three earlier builds (6e38908, f41da82 and d9f6e8f), left by a clean stop and by a kill. It read the same, kept its tokens and `Idempotency-Key`s, and could be corrected and rectified. Each earlier build refused to start once it would have lost something.
- Full memory, and a data file that couldn't grow. The write got 507, reads and small writes went on, and nothing was lost on restart.
- Races of a vote with a change of seats, a rectification and a move of its meeting. Also of one `Idempotency-Key`, of one member's tokens, and of proposals at the edge of the allowance.
- 120 rectifications of 1,000 rolls each, read back after a kill. Pages that end early for their size, and a cursor that's used after a restart.
- README.md's example, with the data reached through a link.

I didn't try a clock that's set back.

### More for the owner to decide
I saw each happen. None counts as a bug.

1. **A meeting can be moved, and terms changed, with no trace, wherever no vote relies on them.** A meeting of 2026-05-05 that had a draft and an open amendment became "Other" of 2020-03-03, and the minutes went with it. A member's terms were emptied, which left an open amendment from someone who is shown as never seated. Should the old values be kept, as former names are?
2. **An approval can't be entered on the version that was really approved, if the clerk has revised the draft since.** It gets `version_changed`, even once the words are changed back. So it can only be entered on a version that the meeting never saw.
3. **Two insertions after one passage end up in the reverse of the order in which they were adopted.** "First" and then "Second" were adopted, and the minutes read "Second", "First".
4. **A member who was left out of a very busy day can't be seated by correcting its rolls.** With 720 members and 330 votes on one date, all the rolls get 413, and 310 of them get `contradicts_vote`. The clerk would have to void some true votes first, and enter them again.
5. **A rectification of 1,000 rolls holds up other writes for longer as former members pile up.** It took 2 s with 10,000 of them, and 8.5 s with 2,000 who had 100 terms each. With 5,000 of those it got 503, and saved nothing. No real council is likely to have that many terms.
