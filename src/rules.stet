// The rules that every change to the stored data has to follow. They're tested as each change ends,
// and are proved for every route, including any that's added later.
part of state

pub State is saved_state.Stored {
  // A token may be revoked while a request that used it is waiting for its turn.
  fn check_caller(self, user: saved_state.AppUser, _now: Moment) {
    hash = user.key_hash else return
    if @token_holder(hash) is none { fail refusals.of(:token_revoked) }
  }

  fn rules(before: State, after: State, edit tx: Tx) {
    // A new table won't compile until it's listed here. Give it a rule.
    State {
      members: _,
      token_hashes: _,
      meetings: _,
      votes: _,
      rectifications: _,
      minutes: _,
      versions: _,
      proposals: _,
    } = after

    // The log names the first rule that's broken.
    keep_rules_on_writers(before, after, edit tx)
    keep_rules_on_minutes(before, after, edit tx)
    keep_rules_on_proposals(before, after, edit tx)
    keep_rules_on_votes(before, after, edit tx)
    keep_rules_on_rectifications(before, after, edit tx)
    keep_rules_on_members_and_meetings(before, after, edit tx)

    // These are in invariants.stet.
    if not tx.skips_proof {
      proved require if before.accounts_for_every_vote() { after.accounts_for_every_vote() }
      proved require if before.keeps_votes_at_meetings() { after.keeps_votes_at_meetings() }
      proved require if before.has_whole_histories() { after.has_whole_histories() }
      proved require if before.tells_passages_apart() { after.tells_passages_apart() }
      proved require if before.has_whole_histories() and before.has_true_quotes() {
        after.has_true_quotes()
      }

      proved require if before.has_whole_histories()
          and before.tells_passages_apart()
          and before.never_revives_passages() {
        after.never_revives_passages()
      }

      proved require if before.has_whole_histories()
          and before.has_true_quotes()
          and before.never_revives_passages()
          and before.overwrites_nothing_newer() {
        after.overwrites_nothing_newer()
      }

      proved require if before.has_whole_histories() and before.only_corrects_after_approval() {
        after.only_corrects_after_approval()
      }

      proved require if before.has_whole_histories()
          and before.has_true_quotes()
          and before.never_revives_passages()
          and before.leaves_no_amendment_open() {
        after.leaves_no_amendment_open()
      }

      proved require if before.has_whole_histories() and before.silences_no_proposal() {
        after.silences_no_proposal()
      }

      proved require if before.ends_drafts_at_approval() { after.ends_drafts_at_approval() }

      // The first two of these are steps toward the third.
      proved require if before.has_whole_histories() and before.never_revives_passages() {
        puts_in_nothing_old(before, after)
      }

      proof puts_passages_in_once(before)
      proved require if before.has_whole_histories()
          and before.has_true_quotes()
          and before.never_revives_passages()
          and before.adopts_nothing_before_its_passage() {
        after.adopts_nothing_before_its_passage()
      }

      proved require if before.has_whole_histories()
          and before.overwrites_nothing_newer()
          and before.only_corrects_after_approval()
          and before.approves_nothing_before_its_wording() {
        after.approves_nothing_before_its_wording()
      }

      proved require loses_no_name(before, after)
      proved require loses_no_date_or_title(before, after)
      proved require loses_no_roll(before, after)
      proved require keeps_every_outcome(before, after)
      proved require if before.explains_every_void() { after.explains_every_void() }
      proved require if before.shows_every_dispute() { after.shows_every_dispute() }
      proved require if before.explains_every_dispute() { after.explains_every_dispute() }
      proved require if before.never_lapses_timely_amendment() {
        after.never_lapses_timely_amendment()
      }
    }
  }
}
