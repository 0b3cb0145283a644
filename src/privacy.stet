// What a device may be told about a message.
import json { Json }
import server/store

pub type Privacy =
  | open      // It always gets the sender and the text.
  | private   // It gets the sender, but the text only while it's unlocked.
  | discreet  // It gets neither unless it's unlocked, and then only the sender.

pub Privacy is Json

pub type Sender = Text where it.size <= 256, "must be at most 256 bytes"
pub type Body = Text where it.size <= 4096, "must be at most 4096 bytes"

// Only this module can read a message's sender and text.
pub type Message { sender: Sender, text: Body, pub readonly posted_at: Moment }

pub Message is store.Row

pub fn Message.new(sender: Sender, text: Body, posted_at: Moment) -> Message {
  Message { sender, text, posted_at }
}
