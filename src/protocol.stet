// The requests and their replies. Each is one line of JSON, and README.md describes them.
import json { Json }
import ./mutes { MuteInForce, MuteSeconds }
import ./names { MessageId, Name, Number }
import ./privacy { Body, Privacy, Screen, Sender }
import ./refusal { Refusal }

pub const max_line_size = 32 << 10

// The first line on a connection.
pub type SignIn = backend(Credentials) | device(Credentials)
pub data Credentials { token: Text }

pub type BackendRequest = enroll(Enroll) | revoke(Revoke) | post(Post)
pub data Enroll { person: Name, device: Name, privacy: Privacy }
pub data Revoke { person: Name, device: Name }
pub data Post { person: Name, conversation: Name, number: Number, sender: Sender, text: Body }

pub type DeviceRequest =
  | report(Report)
  | read(MessageId)
  | dismiss(MessageId)
  | pass(MessageId)
  | set_privacy(SetPrivacy)
  | mute(Mute)
  | list_mutes

pub data Report { screen: Screen, idle_seconds: u32, viewing: Name? = none }
pub data SetPrivacy { privacy: Privacy }
pub data Mute { conversation: Name, seconds: MuteSeconds }

pub type Reply = ok | enrolled(Credentials) | welcome(Welcome) | mutes(MuteList) | error(Problem)
pub data Welcome { person: Text, device: Text, privacy: Privacy }
pub data MuteList { mutes: List<MuteInForce> }
pub data Problem { reason: Text, detail: Text? = none }

pub SignIn is Json { tag = :member("type") }
pub BackendRequest is Json { tag = :member("type") }
pub DeviceRequest is Json { tag = :member("type") }
pub Reply is Json { tag = :member("type") }

pub fn refused(refusal: Refusal, detail: Text? = none) -> Reply {
  :error(Problem { reason: refusal.name, detail })
}

// Turns a refusal into a reply, unless it ends the connection.
pub fn reply_or_refusal(respond: fn() -> Reply fails Refusal) -> Reply {
  respond() catch refusal {
    if refusal.ends_connection { fail refusal }
    refused(refusal)
  }
}

pub fn line<T: Json>(value: T) -> Text { json.encode(value) + "\n" }
