// What one element holds, apart from its place in the tree.
import ./features { Feature }
import ./refusal { Refusal }

pub const max_attributes = 1000

const not_in_names = ascii_set_where(byte => byte <= ' ' or byte is '/' | '<' | '>' | '=' | 0x7f)

// The tag and the attributes' names are in lower case.
pub type Content {
  pub readonly tag: Text,
  pub readonly attributes: Map<Text, Text> = Map(),
  pub text: Text = "",
}

pub Content is Equal

pub fn Content.new(tag: Str, attributes: Map<Text, Text>, take text: Text) -> Content {
  var content = Content { tag: checked_name(tag), text }
  for name, value in attributes { content.put_attribute(name, value) }
  if content.attributes.size != attributes.size {
    fail Refusal(:bad_request, "two attributes' names differ only in case")
  }

  content
}

pub fn Content.set_attribute(edit self, name: Str, value: Str) { @put_attribute(name, value) }

pub fn Content.remove_attribute(edit self, name: Str) {
  key = checked_name(name)
  @attributes.retain((other, _) => other != key)
}

pub spec fn Content.has_feature(self, feature: Feature) -> Bool {
  feature == features.of_tag(@tag)
    or any name, value in @attributes { features.is_of_attribute(feature, name, value) }
}

pub fn Content.features(self) -> List<Feature> {
  claim every it: Feature {
    if @has_feature(it) { result.has(it) }
  }

  var all: List<Feature> = [features.of_tag(@tag)]
  for name, value in @attributes { all.append(features.of_attribute(name, value)) }
  all
}

fn Content.put_attribute(edit self, name: Str, value: Str) {
  key = checked_name(name)
  if @attributes.size >= max_attributes and not @attributes.has(key) {
    fail Refusal(:over_limit, "an element can have at most {max_attributes} attributes")
  }

  @attributes[key] = value
}

// As in HTML, the case of ASCII letters doesn't matter in a name.
fn checked_name(name: Str) -> Text {
  if name.is_empty() or name.find_in(not_in_names) is not none {
    fail Refusal(
      :bad_request,
      "a name can't be empty, or have a space, a control character or /<>=",
    )
  }

  name.lower_ascii()
}

expect checked_name("Data-É") == "data-É"
expect checked_name(each("", "a b", "a>", "a\n")) fails Refusal { code: :bad_request, .. }
expect Content("p", Map.of_pairs([("id", "a"), ("ID", "b")]), "") fails Refusal { .. }

test "a full element can change an attribute, but can't gain one" {
  var content = Content("p", Map(), "")
  for i in 0..max_attributes { content.set_attribute("a{i}", "") }
  content.set_attribute("A0", "new")
  expect content.attributes["a0"] == "new"
  expect content.set_attribute("b", "") fails Refusal { code: :over_limit, .. }
}
