// No two elements may have the same id.
import ./facts { Facts, Violation }

// Nothing says which use of an id is the wrong one, so each is reported.
pub fn duplicate_ids(facts: Facts) -> List<Violation> {
  var found = List<Violation>()
  for name, users in facts.by_id {
    if users.size == 1 { continue }
    message = "another element has the id {name}"
    for element in users {
      found.push(Violation { element, rule: "duplicate-id", message })
    }
  }

  found
}
