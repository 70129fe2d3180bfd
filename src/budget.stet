// Turns a lack of time or memory into a refusal, so that it doesn't cost a client its connection.
//
// shared_state panics at a change that adds rows once 75% of the memory limit is held, and at
// nearly any change past 80%. So no request may take what's held that far.
import runtime
import serving
import tasks
import server/listener
import ./refusal { Refusal }

// How a request can make the server hold more:
// - `adds`: by new elements, values, calls, versions or pages.
// - `copies`: by editing an element that a saved version shares, which takes a copy of it.
// - `follows`: only by what follows from it, as when a removal gives a call more matches.
//
// It's only begun if `spare` bytes are left below `ceiling` percent of the limit, and it's stopped
// at the ceiling. So no kind can use up the memory that those below it need.
pub table Growth | ceiling: Int | spare: Int {
  adds           | 70           | 48 << 20
  copies         | 70           | 24 << 20
  follows        | 72           | 1 << 20
  nothing        | 79           | 1 << 20
}

// The spares leave room to read the longest line, or to search the largest page. Under a limit
// that's too small for that they shrink with it, so that this percentage can always be used.
const always_usable = 25
const small_limit = Growth.adds.spare * 100 / (Growth.adds.ceiling - always_usable)

fn memory_limit() -> Int { runtime.read(:memory_limit) else Int.max_value() }

fn Growth.room(self) -> Int {
  memory_limit() / 100 * @ceiling - (runtime.read(:memory_long_lived) else 0)
}

pub fn Growth.has_room(self) -> Bool {
  @room() >= @spare * min(memory_limit(), small_limit) / small_limit
}

pub fn short_of_memory() -> Refusal { Refusal(:full, "the server is short of memory") }

fn over_limit() -> Refusal {
  Refusal(:over_limit, "the request took too much time or memory")
}

// Runs `work`, which mustn't wait, unless it would take what's held past this growth's ceiling.
pub fn within<R: Copy + Owned, E: Copy>(growth: Growth, work: concurrent fn() -> R fails E) -> R
    fails E | Refusal | listener.EndReason {
  while growth.has_room() {
    // A block of memory can be a quarter larger than it's counted as. And another connection may
    // take some of the room before the task starts, and then this has to measure again.
    allowed = max(growth.room(), 0) / 4 * 3
    done = tasks.isolated(tasks.Limits { memory: allowed }, count_frozen: true, () => {
      if growth.room() / 5 * 4 >= allowed { some(work()) } else { none }
    }) catch tasks.StopReport(report) {
      if report.had_side_effect or report.reason is not :memory { fail listener.EndReason.aborted }
      fail if serving.lasts_past(always_usable, 0) { short_of_memory() } else { over_limit() }
    }

    if take done is some(result) { return result }
  }

  fail short_of_memory()
}

// Runs `work` as a task of its own, so other connections may act just before it and just after.
pub fn spend<R: Copy + Owned, E: Copy>(time: Duration, work: concurrent fn() -> R fails E) -> R
    fails E | Refusal | listener.EndReason {
  limits = tasks.Limits { cpu: :total(time), memory: 1 << 30 }
  tasks.isolated(limits, count_frozen: false, work) catch tasks.StopReport(report) {
    // A refusal says that nothing has changed, so here the connection has to be reset instead.
    if report.had_side_effect { fail listener.EndReason.aborted }

    match report.reason {
      :memory if report.out_of_shared_memory => fail short_of_memory()
      :cpu | :memory => fail over_limit()
      :panic | :canceled | :shutdown => fail listener.EndReason.aborted
    }
  }
}
