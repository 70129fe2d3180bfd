// Handles one connection: it reads each request, runs it, and sends the reply.
import codec
import net
import shared_state
import tasks
import server/listener
import ./budget { Growth }
import ./calls { Ending }
import ./commands { Answer }
import ./protocol { CloseReason, Closing, Message, NotJson, Opened, Request }
import ./refusal { Refusal }
import ./state { Seat, Shared }

const max_line_size = 16 << 20
const write_size = 64 << 10

pub const options: listener.Options = listener.Options {
  shutdown_timeout: 4s,
  read_timeout: 60s,
  limits: budget.connection_limits,
}

// However the connection ends, even in a panic, its Member is dropped, and that gives up its seat.
unique type Member { seat: Seat } cleanup leave(seat)

fn leave(seat: Seat) {
  shared_state.change(Shared, (state, tx) => state.leave(edit tx, seat))
}

pub fn handle_connection(edit connection: listener.Connection) {
  {
    member = Member { seat: take_seat(edit connection) }
    connection.send(Message.opened(Opened { page: member.seat.page }).line())

    // A test may be silent for as long as it likes. TCP keepalive drops one that has died.
    connection.idle_timeout = forever
    serve_page(edit connection, member.seat) catch e {
      // These leave the connection able to send, so the client can hear that its calls are over.
      if e is NotJson(_) | listener.EndReason(:closed | :draining | :idle | :too_long) {
        shared_state.change(Shared, (state, tx) => state.cancel_all(edit tx, member.seat))
        send_endings(edit connection, take_endings(member.seat))
        connection.mark_idle()
      }

      fail e
    }
  } catch NotJson(_) {
    // The client may be speaking some other protocol, so nothing more is read from it.
    connection.send(closing_line(:not_json))
  }
}

// Reads requests until one of them opens or joins a page.
fn take_seat(edit connection: listener.Connection) -> Seat {
  loop {
    connection.mark_idle()
    line = connection.read_line(max_line_size)
    return seat_for(protocol.parse_request(line)) catch Refusal(refusal) {
      connection.send(Message.error(refusal).line())
      continue
    }
  }
}

fn seat_for(request: Request) -> Seat {
  Growth.of(request, page: none).refuse_unless_room()

  match request {
    :open => {
      token = codec.hex(Random.bytes(16))
      shared_state.change(Shared, (state, _) => state.open(token))
    }
    :join(join) => shared_state.change(Shared, (state, _) => state.join(join.page))
    else => fail Refusal(:bad_request, "open or join a page first")
  }
}

fn serve_page(edit connection: listener.Connection, seat: Seat) {
  loop {
    send_endings(edit connection, take_endings(seat))
    connection.mark_idle()
    line =
      connection.read_line_or(max_line_size, seat.bell(), () => has_endings(seat)) else continue

    (earlier, answer) = run_line(seat, line) catch Refusal(refusal) {
      (take_endings(seat), :ready(:error(refusal)))
    }

    send_endings(edit connection, earlier)
    if answer is :to_propose(_, _) { connection.flush() }  // `send` may be holding replies back.
    reply = commands.finish(answer) catch Refusal(refusal) { :error(refusal) }
    connection.send(reply.line())
  }
}

fn run_line(seat: Seat, line: [u8]) -> (List<Ending>, Answer) {
  outcome = budget.limit_time_and_scratch(
    budget.max_request_time,
    () => run_request(seat, protocol.parse_request(line)),
  )

  // Otherwise searches alone could use up the last of the memory.
  if budget.is_memory_short() {
    shared_state.change(Shared, (state, _) => state.drop_snapshot(seat))
  }

  outcome
}

// Also takes the endings from before the request, in the same change, so that the client hears of
// things in order.
fn run_request(seat: Seat, request: Request) -> (List<Ending>, Answer) {
  growth = shared_state.read(Shared, state => {
    page = state.page_at(seat)
    budget.refuse_unknown_version(request, page)
    Growth.of(request, page)
  })

  budget.limit_held_memory(growth, () => shared_state.change(Shared, (state, tx) => {
    earlier = state.take_endings(seat)
    (earlier, state.run(edit tx, seat, request))
  }))
}

fn has_endings(seat: Seat) -> Bool { shared_state.read(Shared, state => state.has_endings(seat)) }

fn take_endings(seat: Seat) -> List<Ending> {
  if not has_endings(seat) { return [] }
  shared_state.change(Shared, (state, _) => state.take_endings(seat))
}

// The endings share their lists of handles, and would be far larger if all were text at once.
fn send_endings(edit connection: listener.Connection, endings: [Ending]) {
  var text = ""
  for index, ending in endings {
    text.add(Message.of_ending(ending).line())
    if text.size >= write_size or index == endings.size - 1 {
      connection.send(text)
      text.clear()
    }
  }
}

fn closing_line(reason: CloseReason) -> Text { Message.closing(Closing { reason }).line() }

// The listener calls this whenever a connection ends, unless handle_connection returned normally.
pub fn send_goodbye(socket: net.Conn, reason: listener.EndReason) {
  told: CloseReason = match reason {
    :full => :full
    :idle => :idle
    :draining => :shutdown
    :too_long => :line_too_long
    :stopped(_) | :closed | :aborted => return
  }

  _ = Net.write(socket, closing_line(told))
}
