// Shares out a page's elements and texts among its pieces.
part proofs/outlines

import ./cuts { Scope }
import ./tree { ElementId, Tree, is_child_of, times_listed }

// One step in writing a piece out.
pub type Mark =
  | open(ElementId)            // the element's tag, and all its attributes
  | text(ElementId, at: Size)  // that one of the element's children
  | hole(ElementId)            // where another piece was cut out
  | close

pub data Outline { root: ElementId, marks: List<Mark> }

// Whether the mark stands for an element or a text that the page has.
spec fn is_content(page: Tree, mark: Mark) -> Bool {
  match mark {
    :open(id) => 0 <= Int(id) < page.elements.size
    :text(id, at) => page.elements.get(Int(id))?.children.get(at) is some(:text(_))
    :hole(_) | :close => false
  }
}

spec fn copies(outlines: [Outline], mark: Mark) -> Int {
  outlines.sum(outline => outline.marks.count_of(mark))
}

// A piece comes after those that were cut out of it.
pub fn of_page(page: Tree) -> List<Outline> {
  // Each of the page's elements and texts is in exactly one piece, once.
  claim every mark: Mark {
    if is_content(page, mark) { copies(result, mark) == 1 }
  }

  prove every mark: Mark {
    if is_content(page, mark) { is_within(page, holder(mark), 0) }
  } by {
    all_are_within_root(page, holder(mark))
  }

  var done = List<Outline>()
  add_piece(edit done, page, page.root())
  done
}

fn add_piece(edit done: List<Outline>, page: Tree, root: ElementId) {
  claim every mark: Mark {
    if is_content(page, mark) {
      copies(done, mark)
        == copies(old done, mark) + one_if(is_within(page, holder(mark), Int(root)))
    }
  }

  var marks = List<Mark>()

  // The scope starts afresh, so that a piece is cut alike wherever it stands.
  add_element(edit done, edit marks, page, root, :blocks)
  done.push(Outline { root, marks })
}

fn add_element(
  edit done: List<Outline>,
  edit marks: List<Mark>,
  page: Tree,
  id: ElementId,
  scope: Scope,
) {
  claim every mark: Mark {
    if is_content(page, mark) {
      copies(done, mark) + marks.count_of(mark)
        == copies(old done, mark)
          + (old marks).count_of(mark)
          + one_if(is_within(page, holder(mark), Int(id)))
    }
  }

  element = page.elements[id]
  inner_scope = scope.inside(element)

  marks.push(:open(id))
  for at, child in element.children {
    invariant every mark: Mark {
      if is_content(page, mark) {
        copies(done, mark) + marks.count_of(mark)
          == copies(old done, mark)
            + (old marks).count_of(mark)
            + one_if(
              mark == :open(id)
                or (mark is :text(parent, position) and parent == id and position < at)
            )
            + times_listed(element.children[..at], branch_to(page, holder(mark), Int(id)))
      }
    }

    prove every mark: Mark {
      if child is :element(inner) {
        is_within(page, holder(mark), Int(inner))
          == (branch_to(page, holder(mark), Int(id)) == Int(inner))
      }
    } by {
      if child is :element(inner) {
        is_within_its_branch(page, holder(mark), Int(id), Int(inner))
      }
    }

    match child {
      :text(_) => marks.push(:text(id, at))
      :element(inner) if inner_scope.starts_piece(page.elements[inner]) => {
        marks.push(:hole(inner))
        add_piece(edit done, page, inner)
      }
      :element(inner) => add_element(edit done, edit marks, page, inner, inner_scope)
    }
  }

  prove every mark: Mark {
    times_listed(element.children, branch_to(page, holder(mark), Int(id)))
      == one_if(holder(mark) != Int(id) and is_within(page, holder(mark), Int(id)))
  } by {
    is_in_one_branch(page, holder(mark), Int(id))
  }

  marks.push(:close)
}
