// The things that an account can own.
import ./people { PersonId }

pub type SystemName = Text
  where not it.is_empty() and not it.contains("/"), "has to be a name with no slash"

// It's written as "docs/42". The id may have slashes of its own.
pub data ItemKey { system: Text, id: Text }

pub ItemKey is Shown {
  fn text(self) -> Text { "{@system}/{@id}" }
}

pub ItemKey is FromText {
  fn read(text: Str) -> ItemKey? {
    (system, id) = text.cut('/')
    ItemKey { system, id: try id }
  }
}

pub data Item {
  key: ItemKey,
  kind: Text,  // such as "document", "job" or "approval"
  title: Text,
  group: Text,                 // shared by related items, even in different systems
  requesters: List<PersonId>,  // the people whose requests its owner approves
  version: Text,               // changes whenever the item does
}
