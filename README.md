# Minutes Amendment Register

This is an HTTP service that keeps the minutes of one council or board, which are the official record of its meetings. It's for the clerk who writes them, and for the members who amend and approve them.

A clerk records who holds a seat, drafts the minutes and enters the votes. Members propose amendments to the draft, each is adopted or rejected by a vote, and a final vote approves the minutes. After that, only a correction that's adopted at a later meeting changes them. Every version and every vote is kept, and a clerk who entered a vote wrongly can only put it right in the open.

The main rules are proved: every vote that stands counts each seated member exactly once, an amendment never overwrites newer wording, and approved minutes change only by a later correction. Signing in, the size limits and most of what the replies show are only tested. [How sure it is](#how-sure-it-is) has the details.

## Running it

Build the server and start it, with a token for one clerk:

    stet build
    CLERK_TOKENS=carol:change-this-long-token tmp/main

`CLERK_TOKENS` has a `name:token` pair for each clerk, separated by commas. The server listens on `HOST` and `PORT`, which are 127.0.0.1 and 8080 by default. It saves its data in the folder that `DATA` names, or else in data/. It also holds the whole register in memory, and each version is a full copy, so give it room for the minutes' size times their number of versions.

## From a draft to approved minutes

Run these steps in another shell, on a new register. They need `curl` 7.82 or later, and `python3`.

First, define two helpers. `post` sends JSON with a token, and `field` picks one field out of a reply.

    clerk=change-this-long-token
    post() { curl -s -w '\n' "127.0.0.1:8080$2" -H "Authorization: Bearer $1" --json "$3"; }
    field() { python3 -c "import json, sys; print(json.load(sys.stdin)['$1'])"; }

The clerk seats Ann, who is the only member of this council, issues her token, and adds two meetings. These lines print nothing, since they keep the ids and the token that come back.

    ann=$(post $clerk /members '{"name": "Ann", "terms": [{"from": "2024-01-01"}]}' | field id)
    token=$(post $clerk /members/$ann/token '{}' | field token)
    jan=$(post $clerk /meetings '{"date": "2025-01-06", "title": "January"}' | field id)
    feb=$(post $clerk /meetings '{"date": "2025-02-03", "title": "February"}' | field id)

The clerk drafts January's minutes as a list of passages. The reply shows version 1 of a `draft`, whose passages have the ids 1 and 2.

    post $clerk /meetings/$jan/minutes '{"passages": ["Opened at 7.", "Paid $50 for tea."]}'

Ann proposes new wording for passage 2. The minutes don't change until there's a vote on it.

    fix=$(post $token /meetings/$jan/minutes/amendments \
      '{"action": "replace", "passage": 2, "wording": ["Paid $60 for tea."]}' | field id)

The clerk enters two votes that February's meeting took. The first adopts Ann's amendment, which makes version 2, and the second approves that version. Each reply shows the vote, with `"carried":true`.

    post $clerk /meetings/$feb/votes '{"roll": {"for": ["'$ann'"]},
      "subject": {"type": "proposal", "minutes_of": "'$jan'", "id": "'$fix'"}}'
    post $clerk /meetings/$feb/votes '{"roll": {"for": ["'$ann'"]},
      "subject": {"type": "approval", "minutes_of": "'$jan'", "version": 2}}'

Finally, Ann reads the minutes.

    curl -s -w '\n' 127.0.0.1:8080/meetings/$jan/minutes -H "Authorization: Bearer $token"

They're now approved, and the reworded passage has a new id. The reply comes on one line, and its ids and its time are left out here.

```json
{
  "meeting": "…",
  "status": "approved",
  "approval": {"version": 2, "vote": "…", "date": "2025-02-03"},
  "disputed_votes": [],
  "current": {
    "version": 2,
    "saved_at": "…",
    "vote": "…",
    "passages": [{"id": 1, "text": "Opened at 7."}, {"id": 3, "text": "Paid $60 for tea."}]
  }
}
```

## Routes

Anyone who is signed in may read everything. Amendments and corrections come from members who are seated today, and all other writes come from clerks.

| Route | Body, or what it shows |
|-|-|
| `POST /members`, `PUT /members/:id` | `name`, and `terms`, each with a `from` date and, if it ends, a `through` date |
| `GET /members`, `/members/:id`, `/seats/:date` | All members, one, or those seated on a date. Each has `former_names`, oldest first, with the `name`, the moment `until` which it stood and the `clerk` who changed it |
| `POST`, `DELETE /members/:id/token` | Issues a token in place of any earlier one, or revokes it |
| `POST /meetings`, `PUT /meetings/:id` | `date`, `title` |
| `GET /meetings`, `/meetings/:id` | The latest comes first. Each has `formerly`, oldest first, with each `date` and `title` that an update replaced, the moment `until` which they stood and the `clerk` who changed them |
| `POST /meetings/:id/minutes` | `passages`, a list of texts |
| `POST …/minutes/revisions` | A clerk's change to a draft, which applies at once |
| `POST …/minutes/respellings` | `from` and `to`, to respell a name throughout a draft |
| `POST …/minutes/amendments`, `…/minutes/corrections` | A member's proposed change to a draft, or to approved minutes |
| `GET …/minutes` | `status` (`draft`, `approved` or `corrected`), `approval`, `disputed_votes`, `current` and, once corrected, `original` |
| `GET …/minutes/versions`, `…/versions/:number` | Each version, with the clerk or the vote that made it. They're numbered in the order of entry, which may not be that of the meetings |
| `GET …/minutes/proposals`, `…/proposals/:id` | Amendments and corrections, each `open`, `outdated`, `adopted`, `rejected` or `lapsed` |
| `POST /meetings/:id/votes` | `subject` and `roll`, of a vote taken at this meeting |
| `GET /meetings/:id/votes`, `/votes/:id` | Each vote's roll, whether it `carried`, whether it's `void`, whether it's `disputed`, and the ids of the `rectifications` that named it, oldest first |
| `POST /rectifications` | `reason`, and any of `rolls`, `void`, `disputed` and `seats` |
| `GET /rectifications`, `/rectifications/:id` | Each one's `reason`, `clerk` and moment `at`, oldest first. Read alone, it has its four lists too, and each entry of `rolls` and `seats` has what it replaced as `was` |

A list has `items` and `next`. It takes a `?limit=` of up to 200, and `?from=` with the last page's `next`. A refusal has an `error` code and a `message`. A write that repeats an `Idempotency-Key` header within a day isn't done twice.

## Keeping the register

NOTES.md has the size limits, and some smaller rules that aren't given here.

### Changing the wording

A clerk's revision, a member's amendment and a member's correction are all sent in the same form:
- `action` is `replace`, `strike`, `insert_before` or `insert_after`.
- `passage` is the id of the passage that it acts on.
- `wording` is a list of the new passages. A strike has none.

A revision applies at once. A clerk can revise a draft until an amendment to it is adopted, and then gets 409 `already_amended`, or `already_approved` once it's approved. An amendment or a correction applies when a vote adopts it. A correction needs a meeting with a later date than the one that approved the minutes.

A passage keeps its id when it moves, and gets a new one when it's reworded. So a change whose passage has been reworded or struck gets 409 `outdated`, both when it's sent and when a vote would adopt it. Its author can propose it again against the new wording.

A clerk can't outdate an amendment. While an open one names a passage, a revision that replaces or strikes that passage gets 409 `amendments_open`. Inserting beside it is allowed.

An insertion goes right next to its passage. So two insertions after one passage read in the reverse of the order in which they were entered. For proposals, that's the order in which the clerk entered their votes.

### Entering a vote

A clerk enters a vote at the meeting that took it, once that meeting's date has begun somewhere on Earth. Its `subject` is a `proposal` or an `approval`, as in the example, or any other business, as in `{"type": "motion", "text": "…"}`.

Its `roll` lists members' ids under `for`, `against`, `abstaining` and `absent`. It has to have just the members who were seated on the meeting's date, once each. Otherwise it gets 422, which names a `member` at fault. If nobody was seated, it gets 409 `nobody_seated`.

A vote carries if more are for than against, and over half of the seated members are present. Any other vote, including a tie, is recorded as lost.

Minutes are amended and approved at their own meeting or a later one. Votes on changes to different passages may be entered in any order. But one that carries gets 409 `out_of_order` if a later meeting's vote put in the passage that it names.

### Approving the minutes

Enter the votes on the amendments first, and then the approval. A lost approval leaves the minutes in draft. One that carries has to meet three conditions:
- It has to name the current version, or it gets 409 `version_changed`. That holds even if a clerk has revised the draft since the meeting, so that its members never saw that version.
- No vote on those minutes, carried or lost, may have a later date, unless it's void. Otherwise it gets 409 `out_of_order`.
- No amendment may still be open, unless the approval names it as lapsing. Otherwise it gets 409 `amendments_open`.

Lapsing is for amendments that came too late for the meeting. The approval's subject lists their ids in `lapsing`. If the vote carries, each is shown as `lapsed`, with the approval as its `vote`. It changes nothing and can't be voted on, but its author may propose it again as a correction. If the vote is lost, they stay open.

Whether it carries or not, an approval gets 409 `cannot_lapse` unless each id in `lapsing` is that of an open amendment to those minutes, and is named once. Each also has to have been sent no earlier than 10:00 UTC on the day before the meeting, which is when its date began somewhere on Earth.

So the meeting at which a clerk enters an approval decides which amendments can lapse. If it's entered at an earlier meeting than the true one, it can lapse an amendment that was in time. The register doesn't know the hour of a meeting either, so it can't stop a clerk from naming one that was sent after its date began, but before the meeting itself.

### Respelling a name

A respelling puts `to` in place of each match of `from` throughout a draft, in one new version with the clerk's name on it. Each of the two has 1 to 400 bytes and isn't blank, and they have to differ. A passage with no match keeps its id.

A match is exact, in case and accents too, and is never part of a longer word. So respelling "Ann" changes "Mary-Ann", and leaves "Annual" alone.

A respelling is refused with 409 in these cases:
- It gets `no_change` if nothing matches.
- It gets `bad_length` if a passage or the minutes would become too long.
- It gets `already_approved` or `already_amended` if a clerk can no longer revise the minutes. A name then takes a proposal and a vote for each passage.
- It gets `amendments_open` if it would reword a passage that an open amendment names.

A respelling doesn't reach an open amendment's new wording, so adopting that amendment can bring the old spelling back. It also makes final any rejection on a passage that it rewords. That vote can no longer be voided, even if the name is respelled back.

In detail, each passage is searched once, from its start. A match has no letter, combining mark or decimal digit just before or after it in the old wording. A soft hyphen (U+00AD) and the unseen joiners U+200C, U+200D and U+2060 count as letters there. So a name isn't found inside text that's written without spaces, such as 王明 in "王明和王明。".

### Putting a vote right

A rectification gives a `reason`, and names up to 1,000 votes and 20 members. It names each of them once, in just one of its four lists. It's done whole or not at all, and each 409 or 422 below names a `vote` at fault.
- `rolls` has entries of a `vote` id and its true `roll`. That's checked as on entry, against the seats as the rectification leaves them. It gets 409 `outcome_changed` if it would change whether the vote carried, and `no_change` if each member is in the same list as now.
- `void` has the ids of votes that shouldn't have been entered. A void vote stays readable but counts for nothing, so its proposal is `open` again. Naming it again gets 409 `already_void`.
- `disputed` has the ids of any votes that aren't void, even ones that can't be voided or are already disputed. A dispute only warns readers. The vote keeps its roll and its effect, can still be rectified, and is shown as `disputed` for good. Minutes list the disputed votes on them that aren't void in `disputed_votes`, in the order of entry.
- `seats` has entries of a `member` id and their true `terms`. It gets 409 `contradicts_vote` unless every vote that isn't void still adds up, so send those votes' rolls, or void them, in the same request.

A vote that changed or approved minutes can't be undone, and voiding it gets 409 `cannot_void`. So does voiding a lost vote on a proposal whose passage has been reworded or struck, or on an amendment once its minutes are approved. Any other lost vote can be voided, and so can any vote on a motion. A vote that's wrong and has to stand can be disputed.

Terms that no vote relies on need no rectification. An update of the member changes them, and leaves no trace of the old ones.

### Very large councils

- One rectification can't hold 330 rolls of 720 members, since its body would be over 8 MB. To change the seats across that many votes, a clerk has to void some of them first, and then enter those again.
- A rectification of many rolls is slow if there are thousands of former members who have 100 terms each. Other writes wait for it, and it may get 503 and save nothing.
- Soon after a rectification of 1,000 votes of 7,400 members, another write may get 500 `unsure`. Its sender should check whether it was saved.

## How sure it is

### Proved for every route

These hold for every route that saves, including any that's added later. They're stated in src/rules.stet and src/rules/.

Votes:
- Each vote that isn't void has its meeting's date, and counts every member seated on that date once, and nobody else. No later change to the seats makes that false.
- A vote carries just as described above, and one that carries on a proposal or an approval takes effect.
- A vote isn't entered before its date has begun somewhere on Earth. A vote on a meeting's minutes isn't dated before that meeting, and if it carries, it isn't dated before a vote that put in the wording that it acts on. For a proposal that's the passage that it names, and for an approval it's the whole draft.
- No vote on a draft, carried or lost, is dated after the vote that approved it, unless it's void.

Rectifications:
- Only a rectification replaces a vote's roll, voids the vote or disputes it. The vote then lists that rectification, which says who made it and when. Every earlier roll is kept.
- Nothing else about a vote ever changes, including whether it carried, and a void vote never changes again.
- A rectification does all that it lists, and changes no wording, version or approval.
- A vote is marked as disputed just if a rectification has disputed it, and stays so. A dispute doesn't change the vote's roll or void it.
- A vote that changed or approved minutes is never void. Just which other votes can be voided is only tested.

Amendments, approval and corrections:
- A proposal quotes a passage of the version that it was written against. It's adopted only if that passage has stood unchanged ever since, and it makes just its own change. From then on, only votes change those minutes.
- While a proposal waits for its vote, only another proposal's adoption can reword or strike its passage. A clerk's revision or respelling can't.
- Minutes are approved only by a vote that carried on their current version. That vote has to name each open amendment as lapsing, so none is left open.
- An approval, carried or lost, names as lapsing only open amendments to those minutes, once each. None was sent before 10:00 UTC on the day before the meeting at which that vote is entered.
- Approved minutes change only by a correction that carried at a meeting dated after the one that approved them. Corrections are proposed and voted on only once minutes are approved, and amendments only before.

The record:
- Every version is stored. They're numbered from 1 with no gaps, and the last is the current one.
- No version, proposal or rectification is ever edited or removed, and no vote, member or meeting is removed.
- No two passages of a version share an id, and once a passage is reworded or struck, its id never comes back.
- No name that a member has had is lost. A change of name adds the old one to their former names, with its time and its clerk, and nothing else adds, edits or removes one.
- In the same way, no date or title that a meeting has had is lost.

Who may write:
- Only clerks change members, tokens, meetings, minutes and votes, or make rectifications. A proposal is saved only in the name of the seated member whose token sent it.
- A proposal has the time at which it was saved, and isn't saved if it takes its member past their monthly allowance (NOTES.md). Working out its size and its month is only tested.

### Proved of the functions that the routes call

That a route passes on what it was sent, and sends back the answer, is only tested.
- A proper vote is accepted. That's one that's dated today or earlier, counts the one or more members who were seated, and could take effect if it carried. It may be an adoption that's entered after a later meeting's, if that didn't put in its passage, or an approval that lapses every open amendment, if they all came too late.
- A vote is saved with the subject and roll that were given, and a rectification with the reason and the four lists.
- A proposal has the kind, action, passage and wording that were asked for.
- A respelling that's saved replaces each match and changes no other words. The passages keep their order, and one whose words are the same keeps its id. Which characters count as letters, marks and digits is only tested.
- A respelling adds exactly one version, with the clerk's name, to just that meeting's minutes, and changes nothing else in the register. One that's refused changes nothing.
- Minutes are shown with their true `status` and current passages. Once they're corrected, `original` has the passages that were approved. `disputed_votes` has just the disputed votes on them that aren't void. Their order is only tested.
- A proposal is shown as `adopted` or `rejected` just as its vote went, leaving out any vote that's void. With no such vote, it's shown as `lapsed`, with the approval as its vote, if that named it. Otherwise it's `open` if its passage is unchanged, and `outdated` if not.

### Where the proofs stop

Which meeting took a vote, and how each member voted, rest on the clerk's word. In particular, a vote may be dated any length of time before the proposal or the clerk's version that it's on was written. The record shows both dates.

The proofs trust the library's store, and say nothing of a request that panics or runs out of time, memory or disk.

What they say of the whole history assumes a register that began empty, and has only been changed under these rules. Data from before a rule was added isn't checked against it. It may have an amendment that a clerk outdated, which needs no vote, or a vote on a draft that's dated after its approval. It may also lack a former name, date or title.

### Checked, but not proved

Each write is tested against the store's named rules as it ends, and saves nothing if it breaks one. That a proposal has only one vote that isn't void is checked on every write, and isn't proved.

The compiler checks that only src/state.stet and its parts can read the tokens' hashes, and that the only other module that may look one up is src/access.stet. It also checks that no walk over a table copies its rows with `value`, `values`, `to_list` or `to_map`. Only the routes that list a meeting's proposals or versions may walk them with `under`, so the rest have to look them up.

### Only tested

- A valid rectification or respelling is accepted, and other valid requests are accepted and saved as they were sent.
- Each refusal has the right code and message, and a vote with nobody seated is refused.
- The other replies show what they should, and only to those who may read them.
- Clerks and members are told apart by their tokens. A token isn't saved or logged, and can't be used once it's revoked. No reply tells another member whether it still works.
- The size limits hold.

The tests include a plain model, races, crashes and disk faults, and a bad change for each rule to refuse. On the built server, test/largest.stet tries the longest minutes and their respelling, the largest rectification, a dispute of 1,000 votes and an approval that lapses 6,400 amendments. To check everything, run `stet prove --thorough` and then `stet test --thorough --scripts`.

Two more scripts are run by hand, each with a council of 1,000. slow/long_history.stet changes and rectifies the seats after 40,000 votes, and slow/many_amendments.stet approves minutes after 200,000 amendments to a long passage.
