// Turns a lack of time or memory into a refusal, so that it doesn't cost a client its connection.
import serving
import tasks
import server/config
import server/listener
import ./refusal { Refusal }

// Enough to read the longest line, or to search a page that has all the elements that it may.
const spare_memory = 48 << 20

// Whether the server may hold more. Under a small limit on memory, it may always use a quarter.
pub fn has_room() -> Bool {
  config.has_memory_for_growth(spare_memory) or not serving.lasts_past(25, 0)
}

pub fn short_of_memory() -> Refusal { Refusal(:full, "the server is short of memory") }

// Runs `work` as a task of its own, so other connections may act just before it and just after.
pub fn spend<R: Copy + Owned, E: Copy>(time: Duration, work: concurrent fn() -> R fails E) -> R
    fails E | Refusal | listener.EndReason {
  limits = tasks.Limits { cpu: :total(time), memory: 1 << 30 }
  tasks.isolated(
    limits,
    count_frozen: false,
    count_nested: false,
    work,
  ) catch tasks.StopReport(report) {
    // A refusal says that nothing has changed, so here the connection has to be reset instead.
    if report.had_side_effect { fail listener.EndReason.aborted }

    match report.reason {
      :memory if report.out_of_shared_memory => fail short_of_memory()
      :cpu | :memory => fail Refusal(:over_limit, "the request took too much time or memory")
      :panic | :canceled | :shutdown => fail listener.EndReason.aborted
    }
  }
}
