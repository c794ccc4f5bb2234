// Generates everyday shops, so that a test knows which page each product belongs to.
import random
import ../helpers/samples { framed_site }
import ../site { Site }

// Which other products of its category each product links to.
pub type Related = no_others | all_others | neighbors | next_in_ring | three_others | any_others

// Where the products' addresses are.
pub type Folder = shared | under_category | by_query

// Which pages have a sidebar of all the categories.
pub type Sidebar = nowhere | on_categories | on_products_too

pub type SortCount = Int where 0 <= it <= 7

pub data ShopPlan {
  seed: u32,
  related: Related,
  folder: Folder = :shared,
  sidebar: Sidebar = :nowhere,
  has_breadcrumbs: Bool = false,
  has_sale: Bool = false,
  is_paged: Bool = false,
  sort_count: SortCount = 0,
}

// `texts` has each page's own links, and `homes` the page that each page has to hang from.
pub type Shop {
  plan: ShopPlan,
  rng: random.Rng,
  pub texts: Map<Text, List<Text>> = Map(),
  pub homes: Map<Text, Text> = Map(),
  pub products: List<List<Text>> = [],
}

pub fn Shop.of(plan: ShopPlan) -> Shop {
  var shop = Shop { plan, rng: random.new(plan.seed) }
  for page in ["/", "/shop", "/about", "/news", "/terms", "/privacy"] { shop.texts[page] = [] }

  folder = if shop.rng.chance(0.5) { "/c" } else { "/shop" }
  shop.texts["/shop"] = List.filled_by(shop.rng.between(1, 5), n => "{folder}/c{n}")
  for category in copy shop.texts["/shop"] { shop.add_category(category) }

  featured = shop.promoted(4)
  shop.texts["/"].append(featured + ["/news"])
  shop.texts["/news"] = shop.promoted(2)
  if plan.has_sale {
    // Without breadcrumbs, a sale of three would have as good a claim to them as their category.
    shop.texts["/sale"] = shop.promoted(if plan.has_breadcrumbs { 4 } else { 2 })
    shop.texts["/"].push("/sale")
  }

  shop
}

fn Shop.add_category(edit self, category: Str) {
  stem: Text = match @plan.folder {
    :shared => "/p/"
    :under_category => "{category}/"
    :by_query => "/item?id="
  }

  products: List<Text> = List.filled_by(@rng.between(2, 9), n => "{stem}c{@products.size}n{n}")
  @homes[category] = "/shop"
  per_page = if @plan.is_paged { @rng.between(2, 5) } else { products.size }
  @add_pages(category, "", products, per_page)
  name = @rng.choice(["sort", "sort_by", "sortBy", "order", "orderby"]) else panic("there are five")
  for n in 0..@plan.sort_count {
    var sorted = copy products
    if @rng.chance(0.5) { @rng.shuffle(edit sorted) }
    @add_pages(category, "{name}=s{n}", sorted, per_page)
  }

  // Such as "New in mugs".
  if @plan.sort_count > 0 and @rng.chance(0.3) { @texts["/"].push("{category}?{name}=s0") }
  for at, product in products {
    trail: List<Text> = if @plan.has_breadcrumbs { ["/shop", category] } else { [] }
    @texts[product] =
      trail + @related_to(products, at) + @sidebar(@plan.sidebar == :on_products_too)
  }

  @products.push(products)
}

// Adds a list's pages in one order. `query` names that order, or is empty for the usual one.
fn Shop.add_pages(edit self, category: Str, query: Str, products: [Text], per_page: Int) {
  var previous: Text = category
  for at, shown in products.chunks(per_page).list() {
    pairs = [if at == 0 { "" } else { "page={at + 1}" }, "{query}"].filter(pair => pair != "")
    page: Text = if pairs.is_empty() { category } else { "{category}?{pairs.join("&")}" }
    @texts[page] = @sidebar(@plan.sidebar != :nowhere) + shown
    if query.is_empty() {
      for product in shown { @homes[product] = page }
    }

    if page != category { @texts[previous].push(page) }
    previous = page
  }
}

fn Shop.sidebar(self, is_shown: Bool) -> List<Text> {
  if is_shown { @texts["/shop"] } else { [] }
}

fn Shop.related_to(edit self, products: [Text], at: Int) -> List<Text> {
  others = products.filter(other => other != products[at])
  match @plan.related {
    :no_others => []
    :all_others => others
    :neighbors => products[..at].last_items(1) + products[at + 1..].first_items(1)
    :next_in_ring => [products[(at + 1) % products.size]]
    :three_others => @rng.sample(others, min(others.size, 3))
    :any_others => @rng.sample(others, @rng.between(1, others.size))
  }
}

// Two products don't make a list, so a page that promotes one may take it, but not the other.
fn Shop.promoted(edit self, most: Int) -> List<Text> {
  choices = @products.flat_map(all => if all.size > 2 { all } else { all.first_items(1) })
  @rng.sample(choices, @rng.between(0, min(most, choices.size)))
}

// Gives each product one of a few texts, which may link to any of its category's pages, itself
// included, and to pages that only products lead to.
pub fn Shop.share_texts(edit self) {
  for at, products in copy @products {
    category = copy @texts["/shop"][at]
    extras: List<Text> = [
      "/delivery",
      "/returns",
      "/help/sizes",
      "/help/care",
      "{products[0]}/reviews",
    ]
    choices = extras + products + @texts.keys().filter(page => page.starts_with(category))
    texts = List.filled_by(@rng.between(1, 3), _ => @rng.sample(choices, @rng.below(4)))
    for page in extras { _ = @texts.get_or_insert(page, []) }

    // Some texts are rare, since a rare link may be overlooked.
    for product in products {
      @texts[product] = texts[if @rng.chance(0.7) { 0 } else { @rng.below(texts.size) }]
    }
  }
}

pub fn Shop.site(self) -> Site {
  lines = @texts.map((page, links) => "{page}: {links.join(" ")}")
  framed_site("/ /shop /about", "/terms /privacy", lines.join("\n"))
}
