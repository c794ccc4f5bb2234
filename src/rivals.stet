// The links to one page are rivals to be its parent link. This is the order that they're put in.
import ./site { PageId }

// Lower scores are better, and their fields are compared in order. So a tie goes to the page that's
// listed first.
pub data Score {
  reason: Int,
  steps_above: Int,
  clicks: Int,
  is_outside_main_menu: Bool,
  is_outside_text: Bool,
  steps_not_shared: Int,
  minus_listed: Int,
  from: PageId,
}

pub Score is Ordered

// `at` is the link's position on the page `from`. A score that's borrowed has another page's
// `from`.
pub data Rival { score: Score, from: PageId, at: Size }

pub Rival is Ordered
