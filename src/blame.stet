// Finds the line to blame when the leaves and moves can't all be obeyed.
import ./corrections { Refusal }
import ./leaves { Leaf }
import ./moves { Move }
import ./site { PageId, Site }
import ./tree { Tree }

// What some leaves and moves would do to `pages`. If it doesn't cut them off, it hangs them from
// footer links that they don't need.
pub data Harm { is_cut_off: Bool, pages: List<PageId> }

// Leaves apply wherever they're written, so they're judged before any move. `harm` is what all the
// lines do, and `tree_with` tries some of them.
pub fn refusal(
  site: Site,
  leaves: Map<PageId, Leaf>,
  moves: Map<PageId, Move>,
  take harm: Harm,
  tree_with: fn(Map<PageId, Leaf>, Map<PageId, Move>) -> Tree fails Harm,
) -> Refusal {
  if moves.is_empty() { return leaf_refusal(site, leaves, harm, tree_with) }
  if not leaves.is_empty() {
    _ = tree_with(leaves, Map()) catch own { return leaf_refusal(site, leaves, own, tree_with) }
  }

  (line, found) = harmful_line(moves.map((_, move) => move.line), harm, last => {
    var above = copy moves
    above.retain((_, move) => move.line <= last)
    tree_with(leaves, above)
  })

  found.refusal(site, line, page => moves.get(page)?.line == line)
}

fn leaf_refusal(
  site: Site,
  leaves: Map<PageId, Leaf>,
  take harm: Harm,
  tree_with: fn(Map<PageId, Leaf>, Map<PageId, Move>) -> Tree fails Harm,
) -> Refusal {
  (line, found) = harmful_line(leaves.map((_, leaf) => leaf.line), harm, last => {
    var above = copy leaves
    above.retain((_, leaf) => leaf.line <= last)
    tree_with(above, Map())
  })

  taken = leaves.keys().filter(page => leaves[page].line == line)
  linked = Set.of(taken.flat_map(page => site.pages[page].links))
  found.refusal(site, line, page => linked.has(page))
}

// A harmless line can put a page below one that's cut off. So this blames a line that does harm
// along with those above it, where those alone do none. `harm` is what all of `lines` do.
fn harmful_line(
  lines: [Int],
  take harm: Harm,
  tree_up_to: fn(Int) -> Tree fails Harm,
) -> (Int, Harm) {
  var harmless = 0, line = lines.max() else panic("there's a line")
  var found = harm
  while line - harmless > 1 {
    middle = (harmless + line) / 2
    _ = tree_up_to(middle) catch earlier {
      (line, found) = (middle, earlier)
      continue
    }

    harmless = middle
  }

  (line, found)
}

// Names a page that the line acts on directly, if there is one.
fn Harm.refusal(self, site: Site, line: Int, acts_on: fn(PageId) -> Bool) -> Refusal {
  path = site.path(@pages.first_where(acts_on) else @pages[0])
  Refusal { line, reason: if @is_cut_off { :cuts_off(path) } else { :needs_footer(path) } }
}
