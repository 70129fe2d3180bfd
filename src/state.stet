// The state that all connections share. A change runs on a draft, so if it fails or panics, the
// state stays as it was and the other connections carry on.
import shared_state { Queue, SharedState, Table, Tx, Visitor }
import tasks
import ./calls { ClientId, Ending }
import ./commands { Answer }
import ./page { Page }
import ./protocol { Request }
import ./refusal { Refusal }

const ending_posted = tasks.Notify.new()

pub shared port Shared = SharedState<State>

// A connection's place at a page. No two connections get the same `client`.
pub data Seat { page: Text, client: ClientId }

// What wakes a connection when it has endings to send.
pub fn Seat.bell(self) -> tasks.Notify { ending_posted.derive(@client) }

// A page, and an outbox for each client that's connected to it. An outbox needs no limit of its
// own, because a client that doesn't read it gets no further calls opened.
type Room { page: Page, outboxes: Table<ClientId, Queue<Ending>> = Table() }

fn Room.visit_tables(edit self, edit visitor: Visitor) {
  @page.visit_tables(edit visitor)
  @outboxes.visit_with_rows(edit visitor, Queue.visit)
}

fn Room.post_endings(edit self, edit tx: Tx) {
  for ending in @page.take_endings() {
    @outboxes.at_to_edit(ending.client).push_back(ending)
    tx.wake_all(ending_posted.derive(ending.client))
  }
}

// The rooms are keyed by their pages' tokens.
pub type State { rooms: Table<Text, Room> = Table(), clients_seen: Int = 0 }

fn State.visit_tables(edit self, edit visitor: Visitor) {
  @rooms.visit_with_rows(edit visitor, Room.visit_tables)
}

pub fn new() -> SharedState<State> { shared_state.new(State {}, State.visit_tables) }

// Creates a page, and joins it. `token` has to be random, since whoever knows it can join too.
pub fn State.open(edit self, token: Str) -> Seat {
  require not @rooms.has(token)

  @rooms.put(token, Room { page: Page() })
  @join(token)
}

pub fn State.join(edit self, token: Str) -> Seat {
  edit room = @rooms.get_to_edit(token) else fail Refusal(:no_such_page, "no such page is open")
  @clients_seen += 1
  room.outboxes.put(@clients_seen, Queue())
  Seat { page: token, client: @clients_seen }
}

// The client's calls go with it, and the page goes when its last client does.
pub fn State.leave(edit self, edit tx: Tx, seat: Seat) {
  @cancel_all(edit tx, seat)
  edit room = @rooms.at_to_edit(seat.page)
  room.outboxes.remove(seat.client)
  if room.outboxes.is_empty() { @rooms.remove(seat.page) }
}

pub fn State.run(edit self, edit tx: Tx, seat: Seat, request: Request) -> Answer {
  edit room = @rooms.at_to_edit(seat.page)
  answer = commands.run(edit room.page, seat.client, request)
  room.post_endings(edit tx)
  answer
}

pub fn State.cancel_all(edit self, edit tx: Tx, seat: Seat) {
  edit room = @rooms.at_to_edit(seat.page)
  room.page.cancel_all(seat.client)
  room.post_endings(edit tx)
}

pub fn State.has_endings(self, seat: Seat) -> Bool {
  not @rooms.at(seat.page).outboxes.at(seat.client).is_empty()
}

pub fn State.take_endings(edit self, seat: Seat) -> List<Ending> {
  edit outbox = @rooms.at_to_edit(seat.page).outboxes.at_to_edit(seat.client)
  var endings = List<Ending>()
  while outbox.pop_front() is some(ending) { endings.push(ending) }
  endings
}
