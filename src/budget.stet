// The rules on how much time and memory a request may take. They turn a lack of either into a
// refusal, so that it doesn't cost a client its connection.
//
// There are two kinds of memory. *Scratch* is what a request works in, and is freed as it ends.
// *Held* memory is what stays, such as pages, calls and versions. shared_state panics at a change
// that adds rows once 75% of the memory limit is held, and at nearly any change past 80%. So no
// request may take what's held that far.
import runtime
import serving
import tasks
import server/listener
import ./page { Page }
import ./protocol { Request }
import ./refusal { Refusal }
import ./versions { VersionName }

pub const max_request_time = 10s
pub const max_proposal_time = 30s
const max_scratch = 1 << 30

// A request's own limits have to stop it before these stop its connection.
pub const connection_limits: tasks.Limits = tasks.Limits {
  cpu: :per_slice(max_request_time * 2),
  memory: max_scratch,
}

// How a request can make the server hold more:
// - `adds`: by new elements, values, calls, versions or pages.
// - `copies`: by editing an element that a saved version shares, which takes a copy of it.
// - `follows`: only by what follows from it, as when a removal gives a call more matches.
// - `nothing`: not for long. It leaves only endings to send, or a snapshot that can be dropped.
//
// It's only begun if `spare` bytes are left below `ceiling` percent of the limit, and it's stopped
// at the ceiling. So no kind can use up the memory that those below it need.
pub table Growth | ceiling: Int | spare: Int {
  adds           | 70           | 48 << 20
  copies         | 70           | 24 << 20
  follows        | 72           | 1 << 20
  nothing        | 79           | 1 << 20
}

// The most that the request could cause. A connection has no `page` until it opens or joins one.
pub fn Growth.of(request: Request, page: read Page?) -> Growth {
  match request {
    :open | :wait(_) | :save(_) => :adds
    :apply(apply) if apply.changes.all(it => it is :remove(_)) => :follows
    :apply(apply) if apply.changes.all(it => it is :remove(_) | :remove_attribute(_)) => :copies
    :apply(_) => :adds

    // A restore shares its version's contents, so it only adds data if it leaves more elements.
    :restore(restore) if page is some(it) and not would_grow(it, restore.version) => :follows
    :restore(_) => :adds
    :join(_) => :follows
    :describe(_) | :query(_) | :cancel(_) | :advance(_) | :forget(_) | :propose(_) => :nothing
  }
}

fn would_grow(page: Page, version: VersionName) -> Bool {
  page.versions.size_of(version) is some(size) and size > page.tree.size()
}

// Refuses a restore of a version that isn't saved. That comes before any test of memory, so that
// the client is told of its mistake however full the server is.
pub fn refuse_unknown_version(request: Request, page: Page) {
  if request is :restore(restore) { _ = page.versions.get(restore.version) }
}

// The spares leave room to read the longest line, or to search the largest page. Under a limit
// that's too small for that they shrink with it, so that this percentage can always be used.
const always_usable = 25
const small_limit = Growth.adds.spare * 100 / (Growth.adds.ceiling - always_usable)

// A block of memory can be a quarter larger than it's counted as, so it's only safe to allow a task
// this percentage of the room. It's allowed a little less, so that that's usually still safe by the
// time it starts.
const safe_share = 80
const allowed_share = 75

fn percent_of(bytes: Int, percent: Int) -> Int { bytes / 100 * percent }

fn memory_limit() -> Int { runtime.read(:memory_limit) else Int.max_value() }

// How many more bytes can be held below the ceiling.
fn Growth.room(self) -> Int {
  percent_of(memory_limit(), @ceiling) - (runtime.read(:memory_long_lived) else 0)
}

fn Growth.has_room(self) -> Bool {
  @room() >= @spare * min(memory_limit(), small_limit) / small_limit
}

pub fn Growth.refuse_unless_room(self) {
  if not @has_room() { fail short_of_memory() }
}

pub fn is_memory_short() -> Bool { not Growth.adds.has_room() }

// Runs `work`, which mustn't wait, unless it would take what's held past this growth's ceiling.
pub fn limit_held_memory<R: Copy + Owned, E: Copy>(
  growth: Growth,
  work: concurrent fn() -> R fails E,
) -> R fails E | Refusal | listener.EndReason {
  loop {
    growth.refuse_unless_room()
    allowed = percent_of(max(growth.room(), 0), allowed_share)
    done = tasks.isolated(tasks.Limits { memory: allowed }, count_frozen: true, () => {
      // Another connection may have taken some of the room, and then this has to measure again.
      if allowed <= percent_of(growth.room(), safe_share) { some(work()) } else { none }
    }) catch tasks.StopReport(report) {
      fail refusal_for(report, is_server_full: serving.lasts_past(always_usable, 0))
    }

    if take done is some(result) { return result }
  }
}

// Runs `work` as a task of its own, so other connections may act just before it and just after.
pub fn limit_time_and_scratch<R: Copy + Owned, E: Copy>(
  time: Duration,
  work: concurrent fn() -> R fails E,
) -> R fails E | Refusal | listener.EndReason {
  limits = tasks.Limits { cpu: :total(time), memory: max_scratch }
  tasks.isolated(limits, count_frozen: false, work) catch tasks.StopReport(report) {
    fail refusal_for(report, is_server_full: report.out_of_shared_memory)
  }
}

// What to tell a client whose request was stopped. `is_server_full` says that a lack of memory was
// due to what the server already had, and not to the request's own size.
fn refusal_for(report: tasks.StopReport, is_server_full: Bool) -> Refusal {
  // A refusal says that nothing has changed, so here the connection has to be reset instead.
  if report.had_side_effect { fail listener.EndReason.aborted }

  match report.reason {
    :memory if is_server_full => short_of_memory()
    :cpu | :memory => Refusal(:over_limit, "the request took too much time or memory")
    :panic | :canceled | :shutdown => fail listener.EndReason.aborted
  }
}

fn short_of_memory() -> Refusal { Refusal(:full, "the server is short of memory") }
