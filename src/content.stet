// What one element holds, apart from its place in the tree.
import ./features { Feature }
import ./refusal { Refusal }

pub const max_attributes = 1000

const not_in_names = ascii_set_where(byte => byte <= ' ' or byte is '/' | '<' | '>' | '=' | 0x7f)

// The tag and the attributes' names are in lower case.
pub type Content {
  pub readonly tag: Text,
  pub readonly attributes: Map<Text, Text> = Map(),
  pub text: Text = "",
}

pub Content is Equal

pub fn Content.new(tag: Str, attributes: Map<Text, Text>, take text: Text) -> Content {
  claim succeeds == is_valid_content(tag, attributes)
  claim if succeeds { result.is_made_of(tag, attributes, text) }

  Content { tag: checked_name(tag), attributes: checked_attributes(attributes), text }
}

fn checked_attributes(attributes: Map<Text, Text>) -> Map<Text, Text> {
  claim succeeds == are_valid(attributes.entry_list())
  claim if succeeds {
    result.size == attributes.size
      and every name, value in attributes { result.get(name.lower_ascii()) == value }
  }

  var checked = Map<Text, Text>()
  spec entries = attributes.entry_list()
  for name, value in attributes {
    invariant checked.size == entries.size - _rest.size() and are_valid(entries[..checked.size])
    invariant every i in 0..checked.size {
      checked.entry_list()[i].key == entries[i].key.lower_ascii()
        and checked.entry_list()[i].value == entries[i].value
    }

    key = checked_name(name)
    if checked.has(key) {
      fail Refusal(:bad_request, "two attributes' names differ only in case")
    }

    if checked.size >= max_attributes { fail too_many_attributes() }
    checked[key] = value
  }

  checked
}

pub spec fn is_valid_content(tag: Str, attributes: Map<Text, Text>) -> Bool {
  is_name(tag) and are_valid(attributes.entry_list())
}

spec fn are_valid(attributes: [MapEntry<Text, Text>]) -> Bool {
  attributes.size <= 1000 and every j in 0..attributes.size {
    is_name(attributes[j].key) and every i in 0..j {
      attributes[i].key.lower_ascii() != attributes[j].key.lower_ascii()
    }
  }
}

pub spec fn is_name(name: Str) -> Bool {
  name.size > 0
    and every byte in name.bytes { byte > ' ' and byte is not '/' | '<' | '>' | '=' | 0x7f }
}

pub spec fn Content.is_made_of(self, tag: Str, attributes: Map<Text, Text>, text: Str) -> Bool {
  @tag == tag.lower_ascii()
    and @text == text
    and @attributes.size == attributes.size
    and every name, value in attributes { @attributes.get(name.lower_ascii()) == value }
}

// Whether this is `earlier`, with one attribute set to a value or, for none, left out.
pub spec fn Content.is_with(self, earlier: Content, name: Str, value: Text?) -> Bool {
  @tag == earlier.tag and @text == earlier.text and every key: Text {
    @attributes.get(key)
      == if key == name.lower_ascii() { value } else { earlier.attributes.get(key) }
  }
}

pub spec fn Content.has_room_for(self, name: Str) -> Bool {
  @attributes.size < 1000 or @attributes.has(name.lower_ascii())
}

pub fn Content.set_attribute(edit self, name: Str, value: Str) {
  claim succeeds == (is_name(name) and (old self).has_room_for(name))
  claim if succeeds { @is_with(old self, name, value) }

  key = checked_name(name)
  if @attributes.size >= max_attributes and not @attributes.has(key) { fail too_many_attributes() }
  @attributes[key] = value
}

pub fn Content.remove_attribute(edit self, name: Str) {
  claim succeeds == is_name(name)
  claim if succeeds { @is_with(old self, name, none) }

  key = checked_name(name)
  @attributes.retain((other, _) => other != key)
}

pub spec fn Content.has_feature(self, feature: Feature) -> Bool {
  feature == features.of_tag(@tag)
    or any name, value in @attributes { features.is_of_attribute(feature, name, value) }
}

pub fn Content.features(self) -> List<Feature> {
  claim every it: Feature {
    if @has_feature(it) { result.has(it) }
  }

  var all: List<Feature> = [features.of_tag(@tag)]
  for name, value in @attributes { all.append(features.of_attribute(name, value)) }
  all
}

fn too_many_attributes() -> Refusal {
  Refusal(:over_limit, "an element can have at most {max_attributes} attributes")
}

// As in HTML, the case of ASCII letters doesn't matter in a name.
fn checked_name(name: Str) -> Text {
  claim succeeds == is_name(name)
  claim if succeeds { result == name.lower_ascii() }

  if name.is_empty() or name.find_in(not_in_names) is not none {
    fail Refusal(
      :bad_request,
      "a name can't be empty, or have a space, a control character or /<>=",
    )
  }

  name.lower_ascii()
}

expect checked_name("Data-É") == "data-É"
expect checked_name(each("", "a b", "a>", "a\n")) fails Refusal { code: :bad_request, .. }
expect Content("p", Map.of_pairs([("id", "a"), ("ID", "b")]), "") fails Refusal { .. }

test "a full element can change an attribute, but can't gain one" {
  var content = Content("p", Map(), "")
  for i in 0..max_attributes { content.set_attribute("a{i}", "") }
  content.set_attribute("A0", "new")
  expect content.attributes["a0"] == "new"
  expect content.set_attribute("b", "") fails Refusal { code: :over_limit, .. }
}
