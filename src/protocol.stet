// The requests and their replies. Each is one line of JSON, and README.md describes them.
import json { Json }
import ./names { Name }
import ./privacy { Privacy }
import ./refusal { Refusal }

pub const max_line_size = 32 << 10

// The first line on a connection.
pub type SignIn = backend(Credentials)
pub data Credentials { token: Text }

pub type BackendRequest = enroll(Enroll)
pub data Enroll { person: Name, device: Name, privacy: Privacy }

pub type Reply = ok | enrolled(Credentials) | error(Problem)
pub data Problem { reason: Text, detail: Text? = none }

pub SignIn is Json { tag = :member("type") }
pub BackendRequest is Json { tag = :member("type") }
pub Reply is Json { tag = :member("type") }

pub fn refused(refusal: Refusal, detail: Text? = none) -> Reply {
  :error(Problem { reason: refusal.name, detail })
}

pub fn line<T: Json>(value: T) -> Text { json.encode(value) + "\n" }
