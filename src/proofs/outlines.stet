// Why a walk down from an element meets each of its descendants once.
part of outlines

spec fn one_if(condition: Bool) -> Int {
  if condition { 1 } else { 0 }
}

spec fn holder(mark: Mark) -> Int {
  match mark {
    :open(id) | :text(id, _) | :hole(id) => Int(id)
    :close => -1
  }
}

// Returns -1 for the root.
spec fn parent_of(page: Tree, id: Int) -> Int {
  if page.elements.get(id)?.parent is some(parent) { Int(parent) } else { -1 }
}

spec fn is_within(page: Tree, id: Int, top: Int) -> Bool {
  decreases id

  id == top or (0 <= top < id and is_within(page, parent_of(page, id), top))
}

// Returns the child of `top` that `id` is within, or -1.
spec fn branch_to(page: Tree, id: Int, top: Int) -> Int {
  decreases id

  if id <= top or top < 0 {
    -1
  } else if parent_of(page, id) == top {
    id
  } else {
    branch_to(page, parent_of(page, id), top)
  }
}

proof fn all_are_within_root(page: Tree, id: Int) {
  claim if 0 <= id < page.elements.size { is_within(page, id, 0) }
  decreases id

  if id > 0 { all_are_within_root(page, parent_of(page, id)) }
}

proof fn is_within_its_branch(page: Tree, id: Int, top: Int, child: Int) {
  require is_child_of(page.elements, child, top)
  claim is_within(page, id, child) == (branch_to(page, id, top) == child)
  decreases id

  if id > top { is_within_its_branch(page, parent_of(page, id), top, child) }
}

proof fn is_in_one_branch(page: Tree, id: Int, top: Int) {
  require 0 <= top < page.elements.size
  claim times_listed(page.elements[top].children, branch_to(page, id, top))
    == one_if(id != top and is_within(page, id, top))
  decreases id

  if id > top { is_in_one_branch(page, parent_of(page, id), top) }
}
