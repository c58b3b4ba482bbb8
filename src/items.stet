// The things that an account can own.
import json { Json }
import ./people { PersonId }

pub data ItemKey is Json { system: Text, id: Text }

pub data Item {
  key: ItemKey,
  kind: Text,  // such as "document", "job" or "approval"
  title: Text,
  group: Text,                 // shared by related items, even in different systems
  requesters: List<PersonId>,  // the people whose requests its owner approves
  version: Text,               // changes whenever the item does
}
