// What a device may be told about a message.
import json { Json }

pub type Privacy =
  | open      // It always gets the sender and the text.
  | private   // It gets the sender, but the text only while it's unlocked.
  | discreet  // It gets neither unless it's unlocked, and then only the sender.

pub Privacy is Json
