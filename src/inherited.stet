// The settings that an element inherits from its ancestors.
import ./tree { Element }

// For each attribute, the ancestors' values that are in force, from the outermost.
pub type Inherited = Map<Text, List<Text>>

// Where an inner value doesn't replace an outer one, both are kept. Two styles may each set another
// property, and nothing inside a hidden element can show itself again.
type Inheritance = nearest | every_value | not_inherited

fn inheritance(attribute: Str) -> Inheritance {
  match attribute {
    "lang" | "xml:lang" | "dir" | "contenteditable" => :nearest
    "hidden" | "aria-hidden" | "inert" | "disabled" | "aria-disabled" => :every_value
    "class" | "style" | "bgcolor" => :every_value
    else => if switches_theme(attribute) { :every_value } else { :not_inherited }
  }
}

// Each CSS framework has a name of its own, such as data-bs-theme or data-color-mode.
fn switches_theme(attribute: Str) -> Bool {
  attribute.starts_with("data-") and (attribute.contains("theme") or attribute.contains("color"))
}

// Returns what the children of `element` inherit, given what it inherits itself.
pub fn below(element: Element, take settings: Inherited) -> Inherited {
  for attribute, value in element.attrs {
    match inheritance(attribute) {
      :nearest => settings[attribute] = [value]
      :every_value => settings.get_or_insert(attribute, []).push(value)
      :not_inherited => {}
    }
  }

  settings
}
