// Gathers the pages that change alike.
import ./differences { Change, Difference, Example }

// `pages` has the indexes of the pages with this change, and `example` is from the first of them.
pub data Group { change: Change, pages: List<Size>, example: Example }

// Takes each page's differences, and files each under whichever of its forms is the most common.
pub fn group(pages: [List<Difference>]) -> List<Group> {
  // A page is in some group just if it has a difference.
  claim every page in 0..pages.size {
    result.any(found => found.pages.has(page)) == not pages[page].is_empty()
  }

  // It's only in a group whose change describes one of its own differences.
  claim every found in result { describes_its_pages(found, pages) }

  var votes = Map<Change, Int>()
  for found in pages {
    for difference in found {
      for form in difference.forms { votes.increment(form) }
    }
  }

  var groups = Map<Change, Group>()
  for page, found in pages {
    invariant is_well_filed(groups, pages)
    invariant every other: Int {
      is_in_some(groups, other) == (0 <= other < page and not pages[other].is_empty())
    }

    for index, difference in found {
      invariant is_well_filed(groups, pages)
      invariant every other: Int {
        is_in_some(groups, other)
          == ((0 <= other < page and not pages[other].is_empty()) or (other == page and index > 0))
      }

      change =
        difference.forms.min_by(form => -votes[form]) else panic("every difference has a form")
      edit members = groups.get_or_insert_by(change, () => Group {
        change,
        pages: [],
        example: difference.example,
      }).pages

      if members.last() != page { members.push(page) }
    }
  }

  groups.values().sorted_by(each_group => -each_group.pages.size)
}

spec fn describes_its_pages(found: Group, pages: [List<Difference>]) -> Bool {
  every page in found.pages {
    0 <= page < pages.size and any difference in pages[page] { difference.forms.has(found.change) }
  }
}

spec fn is_well_filed(groups: Map<Change, Group>, pages: [List<Difference>]) -> Bool {
  every change, found in groups { found.change == change and describes_its_pages(found, pages) }
}

spec fn is_in_some(groups: Map<Change, Group>, page: Int) -> Bool {
  any _, found in groups {
    any member in found.pages { member == page }
  }
}
