// Finds where the main menu ends, by comparing the pages. Each begins with the menu and ends with
// the footer, so they differ only in their text, even if that just links to the same pages again.
import ./margins { Margins }
import ./recurring { LinkSet }
import ./sightings { Sighting }
import ./site { Page, PageId, Site }
import ./surveys { Survey }
import ./votes { majority }

// A page that has every site-wide link, unless `omitted` is the one to itself. `links` leave out
// its margins.
data Framed { links: List<PageId>, omitted: PageId? }

type End = top | bottom

// The site-wide links that most pages have at one end, from that end inward. On a page with no
// text, the run from either end can go all the way to the other.
data Run { end: End, links: List<PageId> = [] }

// How many of a run's links a page follows, and how many of its own links that takes. Those can
// differ, since it may omit the link to itself. `own_outside` counts links to other pages that it
// has before the run.
data Match { followed: Int = 0, used: Int, own_outside: Int = 0 }

// What the pages show of one site-wide link. `from_top` and `from_bottom` are where each run first
// has it. `text_above` and `text_below` add up the links that pages have on either side of it.
data Tally {
  to: PageId,
  from_top: Size?,
  from_bottom: Size?,
  pages_opened: Int = 0,  // How many pages follow the top's run as far as this link.
  is_ever_below_text: Bool = false,
  text_above: Int = 0,
  text_below: Int = 0,
}

// A `Survey` only learns from a page's links to pages outside the set, and only if its text doesn't
// mention the link in question. A small site may have no such page, so its pages are compared too.
pub fn links_below_text(
  site: Site,
  sets: [LinkSet],
  margins: [Margins],
  by_page: [List<Sighting>],
  surveys: Map<PageId, Survey>,
) -> Set<PageId> {
  set = sets.first_where(set => set.is_site_wide) else return Set()
  site_wide = Set.of(set.targets)
  times = Map.of(set.targets, to => (to, surveys[to].least_times()))
  whole = List.filled_by(by_page.size, page => page).filter(page => {
    other_count = site_wide.size - if site_wide.has(page) { 1 } else { 0 }
    by_page[page].count(one => one.is_recurring and site_wide.has(one.to)) == other_count
  })

  // Links to the page itself only help if they're in the menu or the footer like any other, and
  // aren't left out of those, or added to every page by something else.
  extra = whole.filter_map(page => site.pages[page].self_links.size - try times.get(page))
  has_self_links = extra.all(count => count >= 0) and majority(extra) == 0

  pages = whole.map(id => if has_self_links and site_wide.has(id) {
    Framed { links: with_self_links(id, site.pages[id], margins[id]), omitted: none }
  } else {
    Framed { links: margins[id].inside(site.pages[id].links), omitted: id }
  })

  footer_links(pages, site_wide, Set.of(set.targets.filter(to => times[to] > 1)))
}

// Returns the links inside a page's margins, with those to itself put back.
fn with_self_links(id: PageId, page: Page, margins: Margins) -> List<PageId> {
  inner = margins.inside(page.links)
  var links = List<PageId>(), done = 0
  for at in page.self_links.map(at => at - margins.top).filter(at => 0 <= at <= inner.size) {
    links.extend(inner[done..at])
    links.push(id)
    done = at
  }

  links.extend(inner[done..])
  links
}

// Returns the site-wide links that the pages show to come after their text. `doubled` are those
// that nearly every page has more than once.
fn footer_links(pages: [Framed], site_wide: Set<PageId>, doubled: Set<PageId>) -> Set<PageId> {
  (opening, closing) = (Run.of(pages, :top, site_wide), Run.of(pages, :bottom, site_wide))
  var tallies = site_wide.map(to => Tally {
    to,
    from_top: opening.links.find(to),
    from_bottom: closing.links.find(to),
  })

  for page in pages {
    (top, bottom) = (page.follow(opening, site_wide), page.follow(closing, site_wide))
    fits = tallies.all(tally => top.reaches(tally.from_top) or bottom.reaches(tally.from_bottom))

    // Links that are just in another order, or all in one place, show no text.
    has_own_link = page.links.any(to => not site_wide.has(to))
    if not (has_own_link or (fits and top.followed > 0)) { continue }

    // A page can also differ by lacking a link that most have in their text.
    text_size = max(page.links.size - top.used - bottom.used, 0)
    for edit tally in tallies {
      if top.reaches(tally.from_top) { tally.pages_opened += 1 }
      tally.text_below += bottom.own_outside
      if not bottom.reaches(tally.from_bottom) {
        tally.text_below += max(text_size, 1)
      } else if fits and not top.reaches(tally.from_top) {
        tally.is_ever_below_text = true
        tally.text_above += text_size
      }
    }
  }

  Set.of(tallies.filter(tally => tally.shows_footer(pages.size, doubled)).map(tally => tally.to))
}

// A link that's in both the menu and the footer stays in the menu, though a checkout page may have
// just the footer's.
fn Tally.shows_footer(self, page_count: Int, doubled: Set<PageId>) -> Bool {
  is_in_both = doubled.has(@to) and 4 * @pages_opened >= 3 * page_count
  @is_ever_below_text and (@text_below == 0 or @text_above > @text_below) and not is_in_both
}

fn Run.of(pages: [Framed], end: End, site_wide: Set<PageId>) -> Run {
  // Each page that has followed the run so far, and how many of its links that took.
  var run = Run { end }, followers = List.filled_by(pages.size, at => (at, 0))
  loop {
    var votes = Map<PageId, Int>()
    for (at, used) in followers {
      if pages[at].link_from(end, used) is some(to) and site_wide.has(to) { votes.increment(to) }
    }

    // The votes aren't the whole count, since a page can follow a link that it omits.
    next = copy votes.keys().max_by(to => votes[to]) else return run
    followers = followers.filter_map(((at, used)) => (at, try pages[at].step(end, used, next)))
    if 2 * followers.size <= pages.size { return run }
    run.links.push(next)
  }
}

// A banner or a notice may come first. That's some links of the page's own, or one site-wide link.
fn Framed.follow(self, run: Run, site_wide: Set<PageId>) -> Match {
  // Two links make a menu, so a page that begins with them has no banner.
  direct = @follow_from(run, 0)
  if run.end == :top and direct.used > 0 and direct.followed > 1 { return direct }

  var own = 0
  while @link_from(run.end, own) is some(to) and not site_wide.has(to) { own += 1 }
  past_banner = Match { ..@follow_from(run, max(own, 1)), own_outside: own }
  if past_banner.followed > max(direct.followed, 1) { past_banner } else { direct }
}

fn Framed.follow_from(self, run: Run, start: Int) -> Match {
  var found = Match { used: start }
  for to in run.links {
    found.used = @step(run.end, found.used, to) else break
    found.followed += 1
  }

  found
}

// Returns how many links are used once the page has gone on to `to`, or none if it doesn't.
fn Framed.step(self, end: End, used: Int, to: PageId) -> Int? {
  if to == @omitted { used } else if @link_from(end, used) == to { used + 1 } else { none }
}

fn Framed.link_from(self, end: End, skipped: Int) -> PageId? {
  @links.get(if end == :top { skipped } else { @links.size - 1 - skipped })
}

fn Match.reaches(self, position: Size?) -> Bool { position is some(at) and at < @followed }
