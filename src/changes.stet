// The changes that a test can make to a page, as it sends them.
import json { Json }

// Stands for one element of one page, for as long as the page lasts.
pub type Handle = Int

pub type Change =
  | insert(Insert)
  | replace(Replace)
  | remove(Remove)
  | move(Move)
  | set_attribute(SetAttribute)
  | remove_attribute(RemoveAttribute)
  | set_text(SetText)

pub Change is Json { tag = :member("op") }

pub data NewElement {
  tag: Text,
  attributes: Map<Text, Text> = Map(),
  text: Text = "",
  children: List<NewElement> = [],
}

// Without `before`, the element becomes the parent's last child.
pub data Insert { parent: Handle, before: Handle? = none, element: NewElement }
pub data Move { handle: Handle, parent: Handle, before: Handle? = none }

pub data Replace { handle: Handle, element: NewElement }
pub data Remove { handle: Handle }
pub data SetAttribute { handle: Handle, name: Text, value: Text }
pub data RemoveAttribute { handle: Handle, name: Text }
pub data SetText { handle: Handle, text: Text }
