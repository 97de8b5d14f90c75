// Where a page is cut. That depends on nothing but the page, so a branch that two pages share is
// cut alike in both, whichever came first.
import ./tree { Element }

type Kind =
  | region  // a landmark that holds other things, such as a footer
  | unit    // a landmark whose parts only make sense together, such as a form
  | block   // a container for layout
  | group   // a block whose parts only make sense together, such as a table
  | named   // takes its name from its content, as a link does, so it'd look empty with a hole in it
  | phrase  // anything else

// What may be cut out, at some place in a page.
pub type Scope = blocks | landmarks | nothing

table tag_kind(tag: Str) -> Kind {
  "header" or "main" or "aside" or "footer" or "dialog" => :region
  "head" or "nav" or "form" or "search"        => :unit
  "div" or "section" or "article" or "address" => :block
  "ul" or "ol" or "dl" or "menu" or "table"    => :group
  "figure" or "details" or "fieldset"          => :group
  "a" or "button" or "label" or "legend" or "summary" => :named
  "h1" or "h2" or "h3" or "h4" or "h5" or "h6" => :named
  else                                         => :phrase
}

// A role that isn't listed makes a widget, such as a row of tabs, which is kept whole.
table with_role(by_tag: Kind, role: Str) -> Kind {
  _      | "" or "none" or "presentation"     => by_tag
  _      | "banner" or "main" or "complementary" or "contentinfo" => :region
  _      | "region" or "dialog" or "document" => :region
  _      | "navigation" or "form" or "search" => :unit
  _      | "link" or "button" or "heading" or "tab" or "menuitem" => :named
  :block | _                                  => :group
  _      | _                                  => by_tag
}

// This takes the whole of `role` on purpose, where `heading_level` takes its first known word. That
// has to agree with a browser, but a cut needn't, and moving a cut would change pieces' ids.
fn kind_of(element: Element) -> Kind {
  is_custom = element.tag.contains("-")
  with_role(if is_custom { :block } else { tag_kind(element.tag) }, element.keyword("role"))
}

table is_cut(scope: Scope, kind: Kind) -> Bool {
  :blocks or :landmarks | :region or :unit => true
  :blocks               | :block or :group => true
  _                     | _                => false
}

table narrowed(scope: Scope, kind: Kind) -> Scope {
  :nothing   | _               => :nothing
  _          | :named          => :nothing
  :landmarks | _               => :landmarks
  :blocks    | :unit or :group => :landmarks
  :blocks    | _               => :blocks
}

pub fn Scope.starts_piece(self, element: Element) -> Bool {
  element.attrs.has("data-fragment") or is_cut(self, kind_of(element))
}

pub fn Scope.inside(self, element: Element) -> Scope { narrowed(self, kind_of(element)) }
