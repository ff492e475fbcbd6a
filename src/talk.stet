// Handles one connection: it reads each request, and sends the replies.
import net
import tasks
import server/listener
import ./protocol { Done, Farewell, Goodbye, Refused, Reply, max_line_size }
import ./round { Round }
import ./search { Search }

pub const options: listener.Options = listener.Options {
  shutdown_timeout: 4s,
  files_per_connection: 0,
  memory_per_connection: 64 << 20,
  limits: tasks.Limits { cpu: :per_slice(10s), memory: 512 << 20 },
}

pub fn handle_connection(edit connection: listener.Connection) {
  loop {
    connection.mark_idle()
    :plan(plan) = protocol.parse_request(
      connection.read_line(max_line_size)
    ) catch protocol.BadLine(bad) {
      // The client may be speaking some other protocol.
      call = bad.call else return connection.send(goodbye(:bad_line))
      connection.send(Reply.refused(Refused { call, reason: :invalid, detail: bad.detail }).line())
      continue
    }

    var search = Search.new(plan.job)
    order = copy search.order()
    best = search.run_slice(plan.job).last() else order
    round = Round.of(plan.job, best) else panic("a route keeps its windows")
    connection.send(Reply.done(Done { call: plan.call, round }).line())
  }
}

fn goodbye(reason: Farewell) -> Text { Reply.goodbye(Goodbye { reason }).line() }

// The listener calls this whenever a connection ends, unless handle_connection returned normally.
pub fn send_goodbye(socket: net.Conn, reason: listener.EndReason) {
  match reason {
    :full => _ = Net.write(socket, goodbye(:full))
    :too_long => _ = Net.write(socket, goodbye(:line_too_long))
    :draining | :idle | :stopped(_) | :closed | :aborted => {}
  }
}
