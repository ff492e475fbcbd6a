// The messages. Each is one line of JSON, and names the call that it belongs to.
import json { Json }
import ./job { Job }
import ./round { Round }

// The largest job fits, even with ten digits and a space for every travel time.
pub const max_line_size = 4 << 20

// The caller's name for a call.
pub type CallId = Text where 1 <= it.size <= 200

// How long the caller can wait, from when the server takes up her request.
pub type DeadlineMs = Int where 0 <= it <= 300_000

pub type Request = plan(Plan) | accept(Accept)
pub data Plan { call: CallId, deadline_ms: DeadlineMs, job: Job }
pub data Accept { call: CallId }
pub Request is Json { tag = :member("type") }

pub type Reply = update(Update) | done(Done) | refused(Refused) | goodbye(Goodbye)
pub data Update { call: CallId, number: Int, round: Round }
pub data Done { call: CallId, reason: Ending, number: Int, round: Round }
pub data Refused { call: CallId, reason: Refusal, detail: Text? = none }
pub data Goodbye { reason: Farewell }
pub Reply is Json { tag = :member("type") }

pub type Ending = deadline | accepted | closing
pub type Refusal = invalid | call_in_use | no_such_call | too_many_calls | busy

// Why the server is closing a connection.
pub type Farewell = bad_line | line_too_long | full | idle | shutdown

pub fn refusal(call: CallId, reason: Refusal, detail: Text? = none) -> Reply {
  claim result is :refused(refused) and refused.call == call and refused.reason == reason

  :refused(Refused { call, reason, detail })
}

// A line that isn't a request. If it names a call, just that request is refused.
pub data BadLine { call: CallId?, detail: Text }

pub fn parse_request(line: [u8]) -> Request fails BadLine {
  json.decode_strict<Request>(line) catch e {
    fail BadLine { call: named_call(line), detail: e.public_message() }
  }
}

// The detail for a line that holds far more than any request can.
pub const too_large = "the job is too large: a van can have at most 500 stops"

data Named is Json { call: CallId }

pub fn named_call(line: [u8]) -> CallId? { json.try_decode<Named>(try line.utf8())?.call }

pub fn Reply.line(self) -> Text { json.encode(self) + "\n" }
