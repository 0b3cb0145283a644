// What a device may be told about a message.
part proofs/privacy

import json { Json }
import server/store
import ./names { MessageId, Name, Number }

pub type Privacy =
  | open      // It always gets the sender and the text.
  | private   // It gets the sender, but the text only while it's unlocked.
  | discreet  // It gets neither unless it's unlocked, and then only the sender.

pub type Screen = off | locked | unlocked

pub Privacy is Json
pub Screen is Json

pub table Privacy.or_stricter(self, other: Privacy) -> Privacy {
  :discreet | _         => :discreet
  _         | :discreet => :discreet
  :open     | :open     => :open
  _         | _         => :private
}

pub type Detail = nothing | sender | sender_and_text

pub table allowed_detail(privacy: Privacy, screen: Screen) -> Detail {
  :open     | _               => :sender_and_text
  :private  | :unlocked       => :sender_and_text
  :private  | :off or :locked => :sender
  :discreet | :unlocked       => :sender
  :discreet | :off or :locked => :nothing
}

pub type Sender = Text where it.size <= 256, "must be at most 256 bytes"
pub type Body = Text where it.size <= 4096, "must be at most 4096 bytes"

// Other modules can get at the sender and the text only through `copy_for`.
pub type Message {
  sender: Sender,
  text: Body,
  pub readonly posted_at: Moment,
  pub readonly arrived_muted: Bool = false,
}

pub Message is store.Row

pub fn Message.new(
  sender: Sender,
  text: Body,
  posted_at: Moment,
  arrived_muted: Bool = false,
) -> Message {
  // The claims about copies go by these fields, so text that got into `sender` would pass them.
  claim result.sender == sender and result.text == text
  claim result.arrived_muted == arrived_muted

  Message { sender, text, posted_at, arrived_muted }
}

// A message as one device is sent it.
pub data MessageCopy {
  conversation: Name,
  number: Number,
  posted_at: Moment,
  sender: Text?,
  text: Text?,
}

pub fn MessageCopy.id(self) -> MessageId {
  MessageId { conversation: @conversation, number: @number }
}

pub fn Message.copy_for(self, id: MessageId, privacy: Privacy, screen: Screen) -> MessageCopy {
  spec has_text = privacy is :open or (privacy is :private and screen is :unlocked)
  spec has_sender = privacy is not :discreet or screen is :unlocked

  claim if has_text { result.text == some(@text) } else { result.text is none }
  claim if has_sender { result.sender == some(@sender) } else { result.sender is none }
  claim result.id() == id

  detail = allowed_detail(privacy, screen)
  MessageCopy {
    conversation: id.conversation,
    number: id.number,
    posted_at: @posted_at,
    sender: if detail is :nothing { none } else { @sender },
    text: if detail is :sender_and_text { @text } else { none },
  }
}
