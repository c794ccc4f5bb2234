// Ranks the links into each page by how likely each is to come from its parent.
import ./first_page
import ./link { Link }
import ./navigation { Navigation }
import ./page_facts { PageFacts }
import ./reasons { Evidence, Reason }
import ./repeats
import ./rivals { Rival, Score }
import ./site { PageId, Site }
import ./tree { Offer }

// How a link compares with the others to the same page.
data Standing { rank: Int = 0, is_last_resort: Bool = false }

// Returns each page's links in their order, ranked among the other links to the same target.
// `skipped` pages are no way in to any other.
pub fn offers(
  site: Site,
  navigation: Navigation,
  skipped: Set<PageId> = Set(),
) -> List<List<Offer>> {
  claim result.size == navigation.links.size
  claim every from, links in navigation.links {
    result[from].size == links.size and every at, link in links {
      result[from][at].to == link.to and result[from][at].is_footer == (link.role is :footer(_))
    }
  }

  ranked = ranks(site, navigation, skipped)
  List.filled_by(navigation.links.size, from => List.filled_by(navigation.links[from].size, at => {
    link = navigation.links[from][at]
    Standing { rank, is_last_resort } = ranked[from][at]
    Offer { to: link.to, is_footer: link.is_footer(), rank, is_last_resort }
  }))
}

fn ranks(site: Site, navigation: Navigation, skipped: Set<PageId>) -> List<List<Standing>> {
  facts = PageFacts.of(site, navigation)
  evidence = Evidence.of(facts, navigation, skipped)
  repeated = repeats.find(evidence, navigation)
  var by_target = List.filled(site.pages.size, List<Rival>())
  for from, links in navigation.links {
    for at, link in links {
      by_target[link.to].push(Rival { score: score_of(evidence, repeated, from, link), from, at })
    }
  }

  var ranked = navigation.links.map(links => List.filled(links.size, Standing {}))
  for to, edit links in by_target {
    links.sort()
    first_page.lend_scores(facts, repeated, to, edit links, (first, rival) => {
      score_of(evidence, repeated, first, navigation.links[rival.from][rival.at])
    })

    for rank, Rival { score, from, at } in links {
      ranked[from][at] = Standing { rank, is_last_resort: score.reason == Int(Reason.incidental) }
    }
  }

  ranked
}

fn score_of(
  evidence: Evidence,
  repeated: Set<(PageId, PageId)>,
  from: PageId,
  link: Link,
) -> Score {
  pages = evidence.facts.site.pages
  (source, target) = (pages[from].address, pages[link.to].address)
  reason = evidence.reason(from, link, is_repeat: repeated.has((from, link.to)))
  steps_above = if reason == :address_above { target.depth() - source.depth() } else { 0 }

  // An orphan or a skipped page is never a parent, so its place among the rivals doesn't matter.
  clicks = evidence.clicks[from] else pages.size
  Score {
    reason: Int(reason),
    steps_above,
    clicks,
    is_outside_main_menu: not evidence.facts.main_menu.has(from),
    is_outside_text: not link.is_in_text(),
    steps_not_shared: 1 + target.depth() - source.shared_steps(target),
    minus_listed: -evidence.items.length(from, link.to),
    from,
  }
}
