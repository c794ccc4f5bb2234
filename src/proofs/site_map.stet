// Lemmas for the claims in site_map.stet. They carry what's known of a tree's offers over to the
// site's own links.
part of site_map

spec fn has_links_of(site: Site, navigation: Navigation) -> Bool {
  navigation.links.size == site.pages.size and every from, links in navigation.links {
    (every link in links { site.pages[from].links.has(link.to) })
      and every to in site.pages[from].links {
        any link in links { link.to == to }
      }
  }
}

spec fn are_offers_for(site: Site, navigation: Navigation, offers: [List<Offer>]) -> Bool {
  has_links_of(site, navigation)
    and offers.size == site.pages.size
    and every from, links in navigation.links {
      offers[from].size == links.size and every at, link in links {
        link.to < offers.size
          and offers[from][at].to == link.to
          and offers[from][at].is_footer == (link.role is :footer(_))
      }
    }
}

proof fn parents_link(site: Site, navigation: Navigation, offers: [List<Offer>], tree: Tree) {
  require are_offers_for(site, navigation, offers) and tree.is_drawn_from(offers)
  require tree.home == site.home
  claim has_real_parents(site, navigation, tree)
}

proof fn routes_carry_over(site: Site, navigation: Navigation, offers: [List<Offer>]) {
  require are_offers_for(site, navigation, offers)
  claim every from, page in site.pages {
    every to in page.links {
      any offer in offers[from] { offer.to == to and to < offers.size }
    }
  }

  claim every route: [Int] {
    if is_route_on(site, route) { is_route(offers, site.home, route) }
  }

  claim every route: [Int] {
    if is_route_without_footers(navigation, site.home, route) {
      avoids_footers(offers, site.home, route)
    }
  }
}
