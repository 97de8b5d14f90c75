// Shares out a page's elements and texts among its pieces.
import ./cuts { Scope }
import ./inherited { Inherited }
import ./tree { ElementId, Tree }

// One step in writing a piece out.
pub type Mark =
  | open(ElementId)            // the element's tag, and all its attributes
  | text(ElementId, at: Size)  // that one of the element's children
  | hole(ElementId)            // where another piece was cut out
  | close

pub data Outline { root: ElementId, context: Inherited, marks: List<Mark> }

// A piece comes after those that were cut out of it.
pub fn of_page(page: Tree) -> List<Outline> {
  var done = List<Outline>()
  add_piece(edit done, page, page.root(), Map())
  done
}

fn add_piece(edit done: List<Outline>, page: Tree, root: ElementId, context: Inherited) {
  var marks = List<Mark>()

  // The scope starts afresh, so that a piece is cut alike wherever it stands.
  add_element(edit done, edit marks, page, root, :blocks, context)
  done.push(Outline { root, context, marks })
}

fn add_element(
  edit done: List<Outline>,
  edit marks: List<Mark>,
  page: Tree,
  id: ElementId,
  scope: Scope,
  context: Inherited,
) {
  element = page.elements[id]
  inner_scope = scope.inside(element)
  inner_context = inherited.below(element, context)

  marks.push(:open(id))
  for at, child in element.children {
    match child {
      :text(_) => marks.push(:text(id, at))
      :element(inner) if inner_scope.starts_piece(page.elements[inner]) => {
        marks.push(:hole(inner))
        add_piece(edit done, page, inner, inner_context)
      }
      :element(inner) => add_element(edit done, edit marks, page, inner, inner_scope, inner_context)
    }
  }

  marks.push(:close)
}
