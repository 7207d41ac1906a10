// Which votes a rectification may void.
part of state

// Whether this vote changed no minutes, and any proposal that it rejected could be open again.
pub fn State.can_void(self, vote: Vote) -> Bool {
  if vote.subject is :motion(_) { return true }
  if vote.roll.carries() { return false }
  :proposal(it) = vote.subject else return true
  (kind, target) = @proposals.read(
    (it.minutes_of, it.id),
    proposal => (proposal.kind, copy proposal.change.target),
  ) else return false
  @minutes.read(it.minutes_of, minutes => {
    minutes.current.passages.has(target) and (kind is :correction or minutes.approval is none)
  }) == true
}
