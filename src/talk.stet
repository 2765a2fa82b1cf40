// Handles one connection. A write gets its reply only once it's on disk, and a read sees only
// what's on disk.
import cores
import error
import net
import server/listener
import server/rules
import server/saved_state
import ./access { Role, Tokens }
import ./analyst
import ./decision { Decision, Receipt }
import ./protocol { Request }
import ./refusal { Refusal }
import ./reports
import ./state { database, State }

const max_batch_size = 1_000  // Other writers wait for a batch.

pub const options: listener.Options = listener.Options {
  idle_timeout: 10m,
  request_read_timeout: 30s,
  shutdown_timeout: 4s,
  files_per_connection: 0,
}

pub fn handle_connection(edit connection: listener.Connection, tokens: Tokens) {
  // These are the two ways to the data that the claims in main.stet cover.
  claim never uses saved_state.Store except [
    saved_state.Database.state,
    saved_state.Database.change,
  ]

  role = sign_in(connection.socket, next_line(edit connection), tokens) catch Refusal(reason) {
    return connection.send("{refused(reason)}\n")
  }

  connection.send("OK\n")
  loop {
    line = next_line(edit connection)
    reply = respond(edit connection, role, protocol.parse(line)) catch e {
      match e {
        Refusal(reason) if reason.closes => return connection.send("{refused(reason)}\n")
        Refusal(reason) => refused(reason)
        listener.EndReason(reason) => fail reason
        error.Error(failure) => {
          Log.line("can't save a change: {failure}")
          return connection.send("ERR down nothing from here on is confirmed, so send it again\n")
        }
      }
    }

    connection.send("{reply}\n")
  }
}

fn next_line(edit connection: listener.Connection) -> List<u8> {
  connection.mark_idle()  // A shutdown doesn't wait for a connection that is between requests.
  connection.read_line(protocol.max_line_size)
}

fn sign_in(socket: net.Conn, line: [u8], tokens: Tokens) -> Role {
  (role, token) = protocol.parse_sign_in(line)
  tokens.sign_in(socket, role, token)
}

fn refused(reason: Refusal) -> Text { "ERR {reason.name} {reason.explanation}" }

fn respond(edit connection: listener.Connection, role: Role, request: Request) -> Text {
  // A tool gets only receipts and the list of policy versions, which privacy.stet is about.
  claim if succeeds and role is :tool {
    (last record_all returned receipts and result == receipts)
      or (last reports.policies returned listing and result == listing)
  }

  claim if request is :decide(_) | :list_policies { never fails Refusal }

  // Any other request of a tool's is refused in the same way, whatever is stored.
  claim if role is :tool and request is not :decide(_) | :list_policies {
    fails Refusal(:forbidden)
  }

  // Whoever sends a decision, its reply comes from recording it.
  claim if succeeds and request is :decide(decision) {
    any record_all(batch) returned receipts { batch.first() == decision and result == receipts }
  }

  // A rename is confirmed only once the store has synced a change that made it.
  claim if succeeds and request is :rename(version, old_name, new_name) {
    saved_state.Database.change returned _
      and any State.rename(_, under, was, now) returned _ {
        under == version and was == old_name and now == new_name
      }
  }

  // A report is the one that was asked for, and is written from the named version's analysis.
  claim before reports.write(found, written) {
    request is :report(version, asked) and found.evidence.version == version and written == asked
  }

  claim listener.Connection.send never called

  if not access.is_allowed(role, request) { fail Refusal.forbidden }
  match request {
    :declare(version, policy) => {
      database.change(rules.no_caller(), (state, _) => state.declare(version, policy))
      "OK"
    }
    :decide(decision) => record_all(read_batch(edit connection, decision))
    :list_policies => reports.policies(database.state())
    :rename(version, old_name, new_name) => {
      database.change(rules.no_caller(), (state, _) => state.rename(version, old_name, new_name))
      "OK"
    }
    :report(version, report) => {
      connection.flush()  // Earlier replies shouldn't wait for a long analysis.
      current = analyst.current_analysis(version)
      if report is not :examples(_, _) | :trend(_, _) { return reports.write(current, report) }

      // These go through every verdict, which other connections shouldn't wait for.
      cores.compute(() => reports.write(current, report)) else fail Refusal.busy
    }
  }
}

// Returns `first` and the decisions that have already arrived right behind it. They're saved
// together, so that a stream doesn't wait for the disk once for each line.
fn read_batch(edit connection: listener.Connection, first: Decision) -> List<Decision> {
  var batch: List<Decision> = [first]
  while batch.size < max_batch_size {
    line_size = connection.buffered().find('\n') else break
    if line_size > protocol.max_line_size { break }

    // Any other line stays in the buffer, and gets its own reply after this batch's.
    request = protocol.parse(connection.buffered()[..line_size]) catch _ { break }
    :decide(decision) = request else break
    batch.push(decision)
    connection.skip(line_size + 1)
  }

  batch
}

// Returns a line for each decision.
fn record_all(batch: [Decision]) -> Text {
  // The reply is just this batch's receipts, from a change that the store has synced to disk.
  claim if succeeds {
    any saved_state.Database<State>.change<List<Receipt>>(_, _) returned saved {
      result == receipt_lines(saved)
        and any State.record_all(_, given, _) returned receipts {
          given == batch and receipts == saved
        }
    }
  }

  receipts = database.change(rules.no_caller(), (state, tx) => state.record_all(batch, tx.now))
  receipt_lines(receipts)
}

fn receipt_lines(receipts: [Receipt]) -> Text {
  receipts.map(receipt => receipt_line(receipt)).join("\n")
}

fn receipt_line(receipt: Receipt) -> Text {
  // A client never takes a refusal for a confirmation.
  claim result.starts_with("OK") == (receipt is not :refused(_))

  match receipt {
    :recorded => "OK"
    :outdated => "OK outdated"
    :refused(reason) => refused(reason)
  }
}

// The listener calls this whenever a connection ends, unless handle_connection returned normally.
pub fn send_goodbye(socket: net.Conn, reason: listener.EndReason) {
  match reason {
    :full => _ = Net.write(socket, "ERR busy the server has too many connections\n")
    :too_long => _ = Net.write(socket, "ERR too_long the line is too long\n")
    :draining | :idle | :stopped(_) | :closed | :aborted => {}
  }
}
