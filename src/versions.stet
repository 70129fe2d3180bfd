// The versions of a page that have been saved, by name.
import shared_state { Table, Visitor }
import ./changes { Handle }
import ./refusal { Refusal }
import ./snapshot { Snapshot }

pub const max_versions = 100

pub type VersionName = Text where 1 <= it.size <= 200
pub data VersionedHandle { version: VersionName, handle: Handle }

pub type Versions { saved: Table<Text, Frozen<Snapshot>> = Table() }

pub fn Versions.new() -> Versions { Versions {} }

pub fn Versions.visit_tables(edit self, edit visitor: Visitor) { @saved.visit(edit visitor) }

// Replaces any version that has this name.
pub fn Versions.save(edit self, name: VersionName, take page: Frozen<Snapshot>) {
  claim if succeeds { @get(name) returns saved and identical(saved, page) }
  claim every other: Text {
    other == name or identical(@saved.get(other), (old @saved).get(other))
  }

  if @saved.size() >= max_versions and not @saved.has(name) {
    fail Refusal(:over_limit, "a page can have at most {max_versions} saved versions")
  }

  @saved.put(name, page)
}

pub fn Versions.get(self, name: VersionName) -> Frozen<Snapshot> {
  @saved.get(name) else fail Refusal(:no_such_version, "no version is saved as {name}")
}

// How many elements the version has, if there is one.
pub fn Versions.size_of(self, name: VersionName) -> Size? { @saved.get(name)?.nodes.size }

pub fn Versions.forget(edit self, name: VersionName) {
  _ = @get(name)
  @saved.remove(name)
}
