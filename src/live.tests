// What the tests of this module's parts share. Those tests are in live/.
import ./privacy { Message }

const message = MessageId { conversation: "chat", number: 1 }

fn post_message(name: Str = "ann", id: MessageId = message) {
  _arrival = begin_post(name, id)
  _ = state.save((saved, tx) => saved.inboxes.post(name, id, Message("Bob", "hello", tx.now)))
}
