// Skips the checks of `approve`, so that a test can show that the store's rules don't rely on them.
pub fn with_approval(minutes: Minutes, approval: Approval?) -> Minutes {
  Minutes { ..minutes, approval }
}
