// These skip the checks of Minutes' methods, so that a test can show that the store's rules don't
// rely on them.
pub fn with_approval(minutes: Minutes, approval: Approval?) -> Minutes {
  Minutes { ..minutes, approval }
}

pub fn with_wording(minutes: Minutes, current: Version, last_passage_id: Int) -> Minutes {
  Minutes { ..minutes, current, last_passage_id }
}
