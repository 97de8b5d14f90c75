// The checks that need a whole page, since a piece can pass them on one page and fail on another.
import ./page_checks/facts { Facts, Violation }
import ./page_checks/headings { skipped_headings }
import ./page_checks/ids { duplicate_ids }
import ./page_checks/labels { unlabeled_fields }
import ./page_checks/references { broken_references }
import ./tree { Tree }

pub fn violations(page: Tree) -> List<Violation> {
  facts = Facts.of(page)
  skipped_headings(facts)
    + unlabeled_fields(facts)
    + duplicate_ids(facts)
    + broken_references(facts)
}
