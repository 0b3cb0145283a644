// The names that the backend chooses. Each limit is part of a type, so it's checked once, where a
// request is read.
import json { Json }

// The id of a person, a device or a conversation.
pub type Name = Text where is_name(it), "must be 1 to 64 ASCII letters, digits or punctuation marks"

// A message's place in its conversation. The limit is the largest that every JSON reader keeps
// exact.
pub type Number = Int where 1 <= it < 1 << 53

pub data MessageId { conversation: Name, number: Number }

pub MessageId is Json

pub type DeviceKey = (Text, Text)        // The person, and then the device's name.
pub type ConversationKey = (Text, Text)  // The person and the conversation.

fn is_name(text: Str) -> Bool { 1 <= text.size <= 64 and text.bytes.all(c => c is '!'..='~') }
