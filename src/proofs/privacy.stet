// Proofs about what a copy holds. The broker never runs this code.
part of privacy

// A device needs a new copy only when the detail that it's allowed changes.
pub proof fn copy_depends_on_detail(
  message: Message,
  id: MessageId,
  first: (Privacy, Screen),
  second: (Privacy, Screen),
) {
  require allowed_detail(first.0, first.1) == allowed_detail(second.0, second.1)

  claim message.copy_for(id, first.0, first.1) == message.copy_for(id, second.0, second.1)
}

// A locked private screen learns nothing about the text from any field, not even its length.
pub proof fn locked_copy_ignores_text(
  first: Message,
  second: Message,
  id: MessageId,
  privacy: Privacy,
  screen: Screen,
) {
  require first.sender == second.sender and first.posted_at == second.posted_at
  require privacy is not :open and screen is not :unlocked

  claim first.copy_for(id, privacy, screen) == second.copy_for(id, privacy, screen)
}
