// Checks the maps of generated shops against the way that they were built.
import ../generators/shops { Shop, ShopPlan }
import ../helpers/samples { page_at, parent_path }
import ../site_map { SiteMap }

fn card_of(map: SiteMap, path: Str) -> Size? {
  page = page_at(map.site, path)
  map.deck.cards.find_where(card => card.pages.has(page))
}

fn expect_right_map(plan: ShopPlan) {
  shop = Shop.of(plan)
  map = SiteMap.of(shop.site())
  unsettled = shop.products.filter(all => all.size == 2).map(all => all[0])
  for page, home in shop.homes {
    if unsettled.has(page) { continue }
    expect "{page} under {parent_path(map, page)}" == "{page} under {home}"
  }

  for _, siblings in shop.products.flat_map(all => all).group_by(product => shop.homes[product]) {
    if siblings.size < 3 { continue }
    expect siblings.filter(page => card_of(map, page) != card_of(map, siblings[0])) == []
  }
}

test "a shop's categories hang from it, and each one's products are stacked under it" (
  plan: ShopPlan,
) {
  expect_right_map(plan)
}

// Returns the menus that have any of `products`.
fn menus_of(shop: Shop, products: [Text]) -> List<Text> {
  map = SiteMap.of(shop.site())
  map.navigation.bars
    .filter(bar => bar.targets.any(to => products.has(map.site.path(to))))
    .map(bar => samples.paths(map.site, bar.targets))
}

test "sorted pages don't make a menu of their products" (plan: ShopPlan) {
  var shop = Shop.of(ShopPlan { ..plan, related: :no_others, has_sale: false })
  shop.texts["/news"] = []
  expect menus_of(shop, shop.products.flat_map(all => all)) == []
}

// Two products that link to each other could be a menu, and so could a breadcrumb and the middle
// one of three.
test "previous and next links don't make a menu of products" (plan: ShopPlan) {
  shop = Shop.of(ShopPlan { ..plan, related: :neighbors })
  smallest = if plan.has_breadcrumbs or plan.sidebar == :on_products_too { 4 } else { 3 }
  products = shop.products.filter(all => all.size >= smallest).flat_map(all => all)
  expect menus_of(shop, products) == []
}

test "neighbors make no menu with the link to their category, which its sorted pages have too" {
  shop =
    Shop.of(ShopPlan { seed: 30, related: :neighbors, sidebar: :on_products_too, sort_count: 3 })
  expect menus_of(shop, shop.products[0]) == []
}

fn expect_twins_together(plan: ShopPlan) {
  var shop = Shop.of(plan)
  shop.share_texts()
  map = SiteMap.of(shop.site())
  for products in shop.products {
    // A later page's products are on the cards below that page's.
    by_links = products.group_by(page => (shop.texts[page], card_of(map, parent_path(map, page))))
    for _, twins in by_links {
      cards = twins.filter_map(page => card_of(map, page))
      if cards.all(card => not map.deck.cards[card].is_stack()) { continue }
      expect twins.filter(page => card_of(map, page) != cards[0]) == []
    }
  }
}

test "a category's products with just the same links are never parted" (plan: ShopPlan) {
  expect_twins_together(plan)
}

test "products with the same links aren't parted if those pass for a menu that has one of them" {
  expect_twins_together(ShopPlan { seed: 8, related: :next_in_ring, folder: :by_query })
}
