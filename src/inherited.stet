// The settings that an element inherits from its ancestors.
import ./tree { Element }

// For each attribute, the ancestors' values that are in force, from the outermost.
pub type Inherited = Map<Text, List<Text>>

// Where an inner value doesn't replace an outer one, both are kept. Two styles may each set another
// property, and nothing inside a hidden element can show itself again.
table Inheritable | attribute: Str    | replaces_outer: Bool {
  language        | "lang"            | true
  xml_language    | "xml:lang"        | true
  direction       | "dir"             | true
  editable        | "contenteditable" | true
  theme           | "data-theme"      | false
  hidden          | "hidden"          | false
  aria_hidden     | "aria-hidden"     | false
  inert           | "inert"           | false
  disabled        | "disabled"        | false
  aria_disabled   | "aria-disabled"   | false
  class           | "class"           | false
  style           | "style"           | false
}

// Returns what the children of `element` inherit, given what it inherits itself.
pub fn below(element: Element, take settings: Inherited) -> Inherited {
  for setting in Inheritable.all {
    value = element.attrs.get(setting.attribute) else continue
    edit values = settings.get_or_insert(setting.attribute, [])
    if setting.replaces_outer { values.clear() }
    values.push(value)
  }

  settings
}
