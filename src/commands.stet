// Runs a request on a page, and words the reply.
import ./changes { Handle }
import ./page { Page }
import ./parser
import ./protocol { Description, Matches, Message, Request }
import ./refusal { Refusal }

pub fn run(edit page: Page, request: Request) -> Message {
  match request {
    // Handles belong to a page, so on another page they would mean other elements.
    :open | :join(_) => fail Refusal(:bad_request, "this connection already has a page")
    :apply(apply) => :applied(page.apply(apply.changes))
    :describe(describe) => :element(description(page, describe.handle))
    :query(query) => :matches(Matches { handles: page.query(parser.parse(query.selector)) })
  }
}

fn description(page: Page, handle: Handle) -> Description {
  element = page.tree.element(handle)
  Description {
    handle,
    tag: element.content.tag,
    attributes: element.content.attributes,
    text: element.content.text,
    parent: element.parent,
    children: element.children,
  }
}
