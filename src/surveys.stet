// Sums up the sightings of each recurring link: how pages usually show it, and if it's a footer's.
import ./recurring { LinkSet }
import ./sightings { Placement, Sighting }
import ./site { PageId }

// The sightings of one recurring link. One kind of page can outnumber the rest of a site, as
// products do, and make a link in their text look usual. The pages that the link's own set leads to
// are more varied, so they're asked too.
pub data Survey { everywhere: List<Sighting> = [], on_targets: List<Sighting> = [] }

pub fn survey(by_page: [List<Sighting>], set_of: Map<PageId, Size>) -> Map<PageId, Survey> {
  var surveys = Map.of(set_of.keys(), to => (to, Survey {}))
  for page, seen in by_page {
    for one in seen {
      if not one.is_recurring { continue }
      edit found = surveys[one.to]
      found.everywhere.push(one)
      if set_of.get(page) == set_of[one.to] { found.on_targets.push(one) }
    }
  }

  surveys
}

pub fn Survey.usual_placement(self) -> Placement {
  usual = commonest_placement(@everywhere) else return Placement {}  // It's only ever in margins.
  min(usual, commonest_placement(@on_targets) else usual)
}

// On a small site, most pages may mention a footer's page, even of those that its set leads to.
pub fn Survey.footer_placement(self) -> Placement {
  (usual, least) = (@usual_placement(), @least_times())
  if usual.times <= least { return usual }
  commonest_placement(@everywhere.filter(one => one.placement.times <= least)) else usual
}

// Returns how many times three quarters of the link's pages have it, at least.
pub fn Survey.least_times(self) -> Int {
  least = lower_quartile(@everywhere) else return 1  // It's only ever in margins.
  min(least, lower_quartile(@on_targets) else least)
}

fn lower_quartile(seen: [Sighting]) -> Int? {
  seen.map(one => one.placement.times).sorted().get(seen.size / 4)
}

// Returns the plainest of those that are equally common.
fn commonest_placement(seen: [Sighting]) -> Placement? {
  groups = seen.map(one => one.placement).group_by(placement => placement).values()
  (try groups.min_by(group => (-group.size, group[0])))[0]
}

// With no evidence either way, it's a menu link.
pub fn Survey.is_in_footer(self, set: LinkSet, has_main_menu: Bool) -> Bool {
  usual = @usual_placement()
  shows_footer(set, usual, @everywhere, has_main_menu)
    or shows_footer(set, usual, @on_targets, has_main_menu)
}

// A footer link comes after the rest of its pages' links. One that isn't site-wide also has to end
// most of them, or it could be a sidebar.
fn shows_footer(set: LinkSet, usual: Placement, seen: [Sighting], has_main_menu: Bool) -> Bool {
  var typical = seen.filter(one => one.placement.times <= usual.times)

  // Without a main menu, each language has its own frame, and what they share is the end of it.
  if not has_main_menu {
    for edit one in typical { one.after -= one.site_wide_after }
  }

  // The sums alone can be tipped by one long page whose text mentions the link, if the list leaves
  // out repeats. So it's also enough that most pages with content have it after the content.
  comes_late = typical.sum(one => one.before) > typical.sum(one => one.after)
    or typical.count(one => one.within > one.after) > typical.count(one => one.after > 0)
  ends_pages = 2 * typical.count(one => one.after == 0) > typical.size
  comes_late and (set.is_site_wide or ends_pages)
}
