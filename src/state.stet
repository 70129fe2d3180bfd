// The state that all connections share. A change runs on a draft, so if it fails or panics, the
// state stays as it was and the other connections carry on.
import shared_state { SharedState, Table, Visitor }
import ./commands
import ./page { Page }
import ./protocol { Message, Request }
import ./refusal { Refusal }

pub shared port Shared = SharedState<State>

// A connection's place at a page. No two connections get the same `client`.
pub data Seat { page: Text, client: Int }

// A page, and the clients that are connected to it.
type Room { page: Page, clients: Set<Int> = Set() }

fn Room.visit_tables(edit self, edit visitor: Visitor) { @page.visit_tables(edit visitor) }

// The rooms are keyed by their pages' tokens.
pub type State { rooms: Table<Text, Room> = Table(), clients_seen: Int = 0 }

fn State.visit_tables(edit self, edit visitor: Visitor) {
  @rooms.visit_with_rows(edit visitor, Room.visit_tables)
}

pub fn new() -> SharedState<State> { shared_state.new(State {}, State.visit_tables) }

// Creates a page, and joins it. `token` has to be random, since whoever knows it can join too.
pub fn State.open(edit self, token: Str) -> Seat {
  require not @rooms.has(token)

  @rooms.put(token, Room { page: Page() })
  @join(token)
}

pub fn State.join(edit self, token: Str) -> Seat {
  edit room = @rooms.get_to_edit(token) else fail Refusal(:no_such_page, "no such page is open")
  @clients_seen += 1
  room.clients.add(@clients_seen)
  Seat { page: token, client: @clients_seen }
}

// The page goes when its last client does.
pub fn State.leave(edit self, seat: Seat) {
  edit room = @rooms.get_to_edit(seat.page) else return
  room.clients.swap_remove(seat.client)
  if room.clients.is_empty() { @rooms.remove(seat.page) }
}

pub fn State.run(edit self, seat: Seat, request: Request) -> Message {
  commands.run(edit @rooms.at_to_edit(seat.page).page, request)
}
