// A feature is a fact about one element, such as its tag or one of its classes, as a hash. They
// only serve to rule things out, so two with the same hash cost time and change no answer.
import xxh
import ./selector { Test }

pub type Feature = u64

pub fn of_tag(tag: Str) -> Feature { xxh.xxh64(tag, 0) }

pub spec fn is_of_attribute(feature: Feature, name: Str, value: Str) -> Bool {
  feature == of_name(name)
    or feature == of_value(name, value)
    or (name == "class" and any word in value.words().remaining() { feature == of_class(word) })
}

pub fn of_attribute(name: Str, value: Str) -> List<Feature> {
  claim every it: Feature {
    if is_of_attribute(it, name, value) { result.has(it) }
  }

  var features: List<Feature> = [of_name(name), of_value(name, value)]
  if name == "class" { features.append(value.words().map(word => of_class(word))) }

  features
}

// Every element that passes the test has this feature, and it's among those of any attribute that
// could make an element start or stop passing. Only tags and attributes are features.
pub fn of_test(test: Test) -> Feature? {
  match test {
    :tag(tag) => of_tag(tag)
    :compare(name, :equals, value) => of_value(name, value)
    :compare("class", :has_word, word) => of_class(word)
    :has_attribute(name) | :compare(name, _, _) => of_name(name)
    :nth(_) | :nth_last(_) | :root | :empty | :text_is(_) | :text_contains(_) | :has(_) => none
  }
}

fn of_class(word: Str) -> Feature { xxh.xxh64(word, 1) }

fn of_name(name: Str) -> Feature { xxh.xxh64(name, 2) }

fn of_value(name: Str, value: Str) -> Feature { xxh.xxh64(value, of_name(name)) }
