// Short ways for tests to write elements and changes.
import ./changes {
  Change, Handle, Insert, Move, NewElement, Remove, RemoveAttribute, Replace, SetAttribute, SetText,
}

// `description` is a tag and its attributes, as in "a id=home class=big+red". A + is a space.
pub fn element(description: Str, take children: List<NewElement> = []) -> NewElement {
  words = description.words().list()
  attributes = Map.of(words[1..], word => {
    (name, value) = word.cut('=')
    (copy name, (value else "").replace("+", " "))
  })

  NewElement { tag: words[0], attributes, children }
}

pub fn insert(parent: Handle, take added: NewElement, before: Handle? = none) -> Change {
  :insert(Insert { parent, before, element: added })
}

pub fn replace_with(handle: Handle, take added: NewElement) -> Change {
  :replace(Replace { handle, element: added })
}

pub fn remove(handle: Handle) -> Change { :remove(Remove { handle }) }

pub fn move(handle: Handle, parent: Handle, before: Handle? = none) -> Change {
  :move(Move { handle, parent, before })
}

pub fn set(handle: Handle, name: Str, value: Str) -> Change {
  :set_attribute(SetAttribute { handle, name, value })
}

pub fn unset(handle: Handle, name: Str) -> Change {
  :remove_attribute(RemoveAttribute { handle, name })
}

pub fn set_text(handle: Handle, text: Str) -> Change { :set_text(SetText { handle, text }) }

pub fn with_text(description: Str, text: Str, take children: List<NewElement> = []) -> NewElement {
  NewElement { ..element(description, children), text }
}

// html 1
//   table 2
//     tr 3, with td 4, td 5 (which has span 6) and td 7 (which has button 8)
//     tr 9, with td 10, td 11 (which has span 12) and td 13 (which has button 14)
//   p 15
pub fn orders() -> List<Change> {
  rows = [("#1041", "Paid"), ("#1042", "Not\n  Paid")].map(((number, status)) => element("tr", [
    with_text("td", number),
    element("td", [with_text("span class=badge", status)]),
    element("td", [with_text("button", "Refund")]),
  ]))

  [insert(1, element("table", rows)), insert(1, element("p"))]
}
