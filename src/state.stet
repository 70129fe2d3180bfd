// The state that all connections share. A change runs on a draft, so if it fails or panics, the
// state stays as it was and the other connections carry on.
import shared_state { SharedState, Table, Tx, Visitor }
import tasks
import ./calls { CallId, ClientId, Ending }
import ./commands { Answer }
import ./outbox { Outbox }
import ./page { Page }
import ./protocol { Request }
import ./refusal { Refusal }

const ending_posted = tasks.Notify.new()

pub shared port Shared = SharedState<State>

// A connection's place at a page. No two connections get the same `client`.
pub data Seat { page: Text, client: ClientId }

// What wakes a connection when it has endings to send.
pub fn Seat.bell(self) -> tasks.Notify { bell_of(@client) }

fn bell_of(client: ClientId) -> tasks.Notify { ending_posted.derive(client) }

fn wake(edit tx: Tx, client: ClientId) { tx.wake_all(bell_of(client)) }

type Outboxes = Table<ClientId, Outbox>

// A page, and an outbox for each client that's connected to it. An outbox needs no limit of its
// own, because a client that doesn't read it gets no further calls opened.
type Room { page: Page, outboxes: Outboxes = Table() }
  // No request leaves an ending behind in the page.
  claim @page.calls.ended.is_empty()

fn Room.visit_tables(edit self, edit visitor: Visitor) {
  @page.visit_tables(edit visitor)
  @outboxes.visit_with_rows(edit visitor, Outbox.visit_tables)
}

fn post_endings(edit page: Page, edit outboxes: Outboxes, edit tx: Tx) {
  spec endings = old page.calls.ended
  claim page.calls.ended.is_empty() and identical(page.calls.waiting, old page.calls.waiting)

  // Each outbox gains its own client's endings, in order, and no others.
  claim has_posted(old outboxes, outboxes, endings)

  // Whatever the outcome, that client is woken.
  claim every ending in endings { wake(_, ending.client) called }

  for ending in page.take_endings() {
    outboxes.at_to_edit(ending.client).add(ending)
    wake(edit tx, ending.client)
  }
}

spec fn has_posted(before: Outboxes, after: Outboxes, endings: [Ending]) -> Bool {
  (every ending in endings { after.has(ending.client) }) and every client: ClientId {
    if before.get(client) is some(was) {
      after.get(client) is some(now)
        and identical(now.endings, was.endings + endings.filter(it => it.client == client))
    }
  }
}

// The rooms are keyed by their pages' tokens.
pub type State { rooms: Table<Text, Room> = Table(), clients_seen: Int = 0 }

fn State.visit_tables(edit self, edit visitor: Visitor) {
  @rooms.visit_with_rows(edit visitor, Room.visit_tables)
}

pub fn new() -> SharedState<State> { shared_state.new(State {}, State.visit_tables) }

// Creates a page, and joins it. `token` has to be random, since whoever knows it can join too.
pub fn State.open(edit self, token: Str) -> Seat {
  require not @rooms.has(token)

  @rooms.put(token, Room { page: Page() })
  @join(token)
}

pub fn State.join(edit self, token: Str) -> Seat {
  edit room = @rooms.get_to_edit(token) else fail Refusal(:no_such_page, "no such page is open")
  @clients_seen += 1
  room.outboxes.put(@clients_seen, Outbox())
  Seat { page: token, client: @clients_seen }
}

// The client's calls go with it, and the page goes when its last client does.
pub fn State.leave(edit self, edit tx: Tx, seat: Seat) {
  claim not @has_calls(seat)

  @cancel_all(edit tx, seat)
  edit room = @rooms.at_to_edit(seat.page)
  room.outboxes.remove(seat.client)
  if room.outboxes.is_empty() { @rooms.remove(seat.page) }
}

pub fn State.page_at(self, seat: Seat) -> read Page { @rooms.at(seat.page).page }

pub fn State.run(edit self, edit tx: Tx, seat: Seat, request: Request) -> Answer {
  edit room = @rooms.at_to_edit(seat.page)
  answer = commands.run(edit room.page, seat.client, request)
  post_endings(edit room.page, edit room.outboxes, edit tx)
  answer
}

pub fn State.drop_snapshot(edit self, seat: Seat) {
  @rooms.at_to_edit(seat.page).page.drop_snapshot()
}

pub fn State.cancel_all(edit self, edit tx: Tx, seat: Seat) {
  claim not @has_calls(seat)

  edit room = @rooms.at_to_edit(seat.page)
  room.page.cancel_all(seat.client)
  post_endings(edit room.page, edit room.outboxes, edit tx)
}

spec fn State.has_calls(self, seat: Seat) -> Bool {
  @rooms.get(seat.page) is some(room)
    and any id: CallId { room.page.calls.waiting.get(id)?.client == seat.client }
}

// The endings that are waiting to be sent to a seat's client.
spec fn State.owed(self, seat: Seat) -> [Ending] {
  room = @rooms.get(seat.page) else return []
  outbox = room.outboxes.get(seat.client) else return []
  outbox.endings
}

pub fn State.has_endings(self, seat: Seat) -> Bool {
  claim result == not @owed(seat).is_empty()

  not @rooms.at(seat.page).outboxes.at(seat.client).is_empty()
}

// A client gets all that it's owed, just once, and nobody else's.
pub fn State.take_endings(edit self, seat: Seat) -> List<Ending> {
  claim identical(result, (old self).owed(seat)) and @owed(seat).is_empty()
  claim every other: Seat {
    other == seat or identical(@owed(other), (old self).owed(other))
  }

  @rooms.at_to_edit(seat.page).outboxes.at_to_edit(seat.client).take_all()
}
