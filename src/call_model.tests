// A slow, plain version of a page's calls, which searches afresh for each of them after every step
// and at every millisecond. It's written from README.md, and calls nothing of the real code's.
import random { Rng }
import ./calls { Goal, Millis }
import ./changes { Change, Handle }
import ./model { Model, Pattern, Row, SavedModel, random_pattern }
import ./versions { VersionName }

pub type Action =
  | apply(List<Change>)
  | wait(pattern: Pattern, goal: Goal, timeout: Millis?)
  | advance(Millis)
  | cancel(Int)
  | save(VersionName)
  | restore(VersionName)

pub data ModelEnding {
  call: Int,
  client: Int,
  outcome: Text,
  handles: List<Handle>,
  revision: Int,
  time: Int,
}

// It has seen the same branches of the page ever since `since`.
pub data ModelCall {
  id: Int,
  client: Int,
  pattern: Pattern,
  goal: Goal,
  deadline: Int?,
  seen: List<List<Row>> = [],
  since: Int,
}

pub data ModelPage {
  tree: Model = Model {},
  revision: Int = 0,
  now: Int = 0,
  last_id: Int = 0,
  waiting: List<ModelCall> = [],
  versions: Map<Text, SavedModel> = Map(),
}

// Returns the endings that the action causes, in order, or none if it's refused.
pub fn ModelPage.act(edit self, client: Int, action: Action) -> List<ModelEnding>? {
  var endings = List<ModelEnding>()
  match action {
    :apply(batch) => {
      var next = copy @tree
      for change in batch { next = try next.after(change) }
      @tree = next
      @revision += 1
    }
    :wait(pattern, goal, timeout) => {
      @last_id += 1
      deadline = timeout.map(span => @now + span)
      @waiting.push(ModelCall { id: @last_id, client, pattern, goal, deadline, since: @now })
    }
    :advance(span) => for _ in 0..span {
      @now += 1
      endings.append(@poll())
    }
    :cancel(id) => {
      if id > @last_id or @waiting.any(it => it.id == id and it.client != client) { return none }
      endings = @waiting.filter(it => it.id == id).map(call => @ending(call, "canceled", []))
      @waiting.retain(call => call.id != id)
    }
    :save(name) => @versions[name] = @tree.saved()
    :restore(name) => {
      @tree.restore(try @versions.get(name))
      @revision += 1
    }
  }

  for _, edit version in @versions { version.note_removals(@tree) }
  endings + @poll()
}

fn ModelPage.ending(self, call: ModelCall, outcome: Str, handles: [Handle]) -> ModelEnding {
  ModelEnding {
    call: call.id,
    client: call.client,
    outcome,
    handles,
    revision: @revision,
    time: @now,
  }
}

// Looks at every call afresh, and drops those that are over.
fn ModelPage.poll(edit self) -> List<ModelEnding> {
  var endings = List<ModelEnding>(), rest = List<ModelCall>()
  for call in @waiting {
    handles = @tree.search(call.pattern)
    seen = handles.map(handle => @tree.branch(handle))
    since = if seen == call.seen { call.since } else { @now }
    match call.goal {
      :appear if handles != [] => endings.push(@ending(call, "appeared", handles))
      :vanish if handles == [] => endings.push(@ending(call, "vanished", []))
      :settle(quiet) if handles != [] and @now - since >= quiet =>
        endings.push(@ending(call, "settled", handles))
      _ if call.deadline == @now => endings.push(@ending(call, "timed_out", []))
      else => rest.push(ModelCall { ..call, seen, since })
    }
  }

  @waiting = rest
  endings
}

pub fn ModelPage.random_action(self, edit rng: Rng) -> Action {
  match rng.below(12) {
    0..=3 => {
      var batch = List<Change>(), next: Model? = @tree
      for _ in 0..=rng.below(6) / 2 * rng.below(3) {
        batch.push((next else @tree).random_change(edit rng))
        next = next?.after(batch[batch.size - 1])
      }

      :apply(batch)
    }
    4..=7 => {
      pattern = random_pattern(edit rng)

      // Most calls ask for what isn't so yet, and so have to wait.
      goal: Goal = match rng.below(10) {
        0..=2 => :settle(rng.below(8))
        n => if @tree.search(pattern).is_empty() == (n < 9) { :appear } else { :vanish }
      }

      :wait(pattern, goal, if rng.below(3) == 0 { rng.below(10) } else { none })
    }
    8 => :advance(rng.below(4))
    9 => :cancel(1 + rng.below(@last_id + 1))
    10 => :save(if rng.below(4) == 0 { "rare" } else { "common" })
    else => :restore(if rng.below(3) == 0 { "rare" } else { "common" })
  }
}
