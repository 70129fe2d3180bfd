// Runs a request on a page, and words the reply.
import cores
import server/listener
import ./budget
import ./calls { ClientId, Goal }
import ./changes { Handle }
import ./fresh
import ./page { Page }
import ./parser
import ./propose { Target }
import ./protocol {
  Accepted, Advanced, Applied, Canceled, Description, Matches, Message, Proposal, Request, Restored,
  Wait,
}
import ./refusal { Refusal }
import ./search

// A proposal can take long, and only reads saved versions, so it's left for after the change.
pub type Answer = ready(Message) | to_propose(targets: List<Target>, use_text: Bool)

pub fn run(edit page: Page, client: ClientId, request: Request) -> Answer {
  // A refused request changes nothing that a client could see.
  claim if fails {
    identical(page.tree, old page.tree)
      and identical(page.calls, old page.calls)
      and identical(page.versions, old page.versions)
      and page.revision == old page.revision
      and page.now == old page.now
  }

  // A query's reply is what a fresh search finds.
  claim if request is :query(query)
      and query.version is none
      and parser.parse(query.selector) returns selector {
    succeeds
      and result is :ready(:matches(reply))
      and reply.handles == fresh.found(page.tree, selector)
  }

  reply: Message = match request {
    // Handles belong to a page, so on another page they would mean other elements.
    :open | :join(_) => fail Refusal(:bad_request, "this connection already has a page")
    :apply(apply) => {
      created = page.apply(apply.changes)
      :applied(Applied { revision: page.revision, created, ended: page.ended_calls() })
    }
    :describe(describe) => :element(description(page, describe.handle))
    :query(query) => {
      selector = parser.parse(query.selector)
      handles = match query.version {
        some(name) => search.find(page.versions.get(name).value, selector)
        none => page.query(selector)
      }

      :matches(Matches { handles })
    }
    :wait(wait) => {
      call = page.wait(client, parser.parse(wait.selector), goal_of(wait), wait.timeout_ms)
      :accepted(Accepted { call, ended: page.ended_calls() })
    }
    :advance(advance) => {
      page.advance(advance.ms)
      :advanced(Advanced { time_ms: page.now, ended: page.ended_calls() })
    }
    :save(save) => {
      page.save(save.version)
      :saved
    }
    :restore(restore) => {
      page.restore(restore.version)
      :restored(Restored { revision: page.revision, ended: page.ended_calls() })
    }
    :forget(forget) => {
      page.versions.forget(forget.version)
      :forgotten
    }
    :propose(wanted) =>
      return :to_propose(propose.targets_in(page.versions, wanted.targets), wanted.use_text)
    :cancel(cancel) => {
      page.cancel(client, cancel.call)
      :canceled(Canceled { ended: page.ended_calls() })
    }
  }

  :ready(reply)
}

// Other connections are served meanwhile.
pub fn finish(take answer: Answer) -> Message {
  (targets, use_text) = match take answer {
    :ready(reply) => return reply
    :to_propose(wanted, may_use_text) => (wanted, may_use_text)
  }

  selector = budget.limit_time_and_scratch(
    budget.max_proposal_time,
    () => cores.compute(() => propose.propose(targets, use_text)),
  )
  :proposal(Proposal { selector: selector else fail listener.EndReason.aborted })
}

fn goal_of(wait: Wait) -> Goal {
  match (wait.until, wait.quiet_ms) {
    (:appears, none) => :appear
    (:vanishes, none) => :vanish
    (:settles, some(quiet)) => :settle(quiet)
    else => fail Refusal(:bad_request, "quiet_ms is needed with settles, and only with that")
  }
}

fn description(page: Page, handle: Handle) -> Description {
  element = page.tree.element(handle)
  Description {
    handle,
    tag: element.content.tag,
    attributes: element.content.attributes,
    text: element.content.text,
    parent: element.parent,
    children: element.children,
  }
}
