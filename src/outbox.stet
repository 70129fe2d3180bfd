// The endings that one client has yet to be sent, oldest first.
import shared_state { Table, Visitor }
import ./calls { Ending }

// This is a Table and not a Queue, because a proof can't tell what a Queue holds.
pub type Outbox {
  by_turn: Table<Int, Ending> = Table(),
  count: Size = 0,
  pub readonly endings: ProofOnly<List<Ending>> = proof_only([]),
}
  claim @count == @endings.size
  claim every turn in 0..@count { identical(@by_turn.get(turn), some(@endings[turn])) }

pub fn Outbox.new() -> Outbox {
  claim result.endings.is_empty()

  Outbox {}
}

pub fn Outbox.visit_tables(edit self, edit visitor: Visitor) {
  claim identical(@endings, old @endings)

  @by_turn.visit(edit visitor)
}

pub fn Outbox.is_empty(self) -> Bool {
  claim result == @endings.is_empty()

  @count == 0
}

pub fn Outbox.add(edit self, take ending: Ending) {
  claim identical(@endings, old @endings + [ending])

  @endings = proof_only(@endings + [ending])
  @by_turn.put(@count, ending)
  @count += 1
}

pub fn Outbox.take_all(edit self) -> List<Ending> {
  claim identical(result, old @endings) and @endings.is_empty()

  endings = List.filled_by(@count, turn => copy @by_turn.at(turn))
  for turn in 0..@count { @by_turn.remove(turn) }
  @count = 0
  @endings = proof_only([])
  endings
}
