// The rules that keep members and meetings, and what they were formerly called.
part of state

fn keep_rules_on_members_and_meetings(before: State, after: State, edit tx: Tx) {
  kept_rows = tx.keeps_rule(
    "members and meetings are never deleted",
    deletes_no_member_or_meeting(before, after),
  )
  proved require kept_rows

  kept_names =
    tx.keeps_rule("a member's former names are kept", keeps_former_names(before, after, tx))
  proved require kept_names

  kept_titles = tx.keeps_rule(
    "a meeting's former dates and titles are kept",
    keeps_former_meetings(before, after, tx),
  )
  proved require kept_titles
}

fn deletes_no_member_or_meeting(before: State, after: State) -> Bool {
  after.members.all_changes(before.members, (_, _, new) => new is not none)
    and after.meetings.all_changes(before.meetings, (_, _, new) => new is not none)
}

// A change of name adds the old one, and nothing else adds, edits or removes any.
fn keeps_former_names(before: State, after: State, tx: Tx) -> Bool {
  after.members.all_changes(before.members, (_, old_member, new_member) => {
    now = new_member else return false
    was = old_member else return now.former_names.is_empty()
    if now.name == was.name { return now.former_names == was.former_names }
    now.former_names
      == was.former_names + [FormerName { name: was.name, until: tx.now, clerk: tx.user_id }]
  })
}

// A change of date or title adds the old ones, and nothing else adds, edits or removes any.
fn keeps_former_meetings(before: State, after: State, tx: Tx) -> Bool {
  after.meetings.all_changes(before.meetings, (_, old_meeting, new_meeting) => {
    now = new_meeting else return false
    was = old_meeting else return now.formerly.is_empty()
    if now.date == was.date and now.title == was.title { return now.formerly == was.formerly }
    former = FormerMeeting { date: was.date, title: was.title, until: tx.now, clerk: tx.user_id }
    now.formerly == was.formerly + [former]
  })
}

// The invariants that these rules add up to.
fn keep_invariants_of_members_and_meetings(before: State, after: State, tx: Tx) {
  if tx.skips_proof { return }

  proved require loses_no_name(before, after)
  proved require loses_no_date_or_title(before, after)
}

// Any name that a member had ever had before a change can still be read after it.
spec fn loses_no_name(before: State, after: State) -> Bool {
  every id: Text, name: Text {
    if before.knows_as(id, name) { after.knows_as(id, name) }
  }
}

spec fn State.knows_as(self, member_id: Text, name: Text) -> Bool {
  @members.row(member_id) is some(member)
    and (member.name == name or any former in member.former_names { former.name == name })
}

// Any date and title that a meeting had ever had before a change can still be read after it.
spec fn loses_no_date_or_title(before: State, after: State) -> Bool {
  every id: Text, date: Date, title: Text {
    if before.knows_meeting_as(id, date, title) { after.knows_meeting_as(id, date, title) }
  }
}

spec fn State.knows_meeting_as(self, meeting_id: Text, date: Date, title: Text) -> Bool {
  @meetings.row(meeting_id) is some(meeting)
    and ((meeting.date == date and meeting.title == title)
      or any former in meeting.formerly { former.date == date and former.title == title })
}
