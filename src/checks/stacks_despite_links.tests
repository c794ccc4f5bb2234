// Checks on generated sites that links to tags and to skipped pages never change a stack.
import ../generators/blogs { TaggedBlog }
import ../generators/random_sites { Spurts, random_list, with_links_to_tags, with_unused_tags }
import ../helpers/samples { site_from }
import ../phrases
import ../site { PageId }
import ../site_map { SiteMap }
import ./stacks_model { is_main_section }

// Returns the cards that have any of the first `count` pages.
fn cards_with_first(map: SiteMap, count: Int) -> List<List<PageId>> {
  map.deck.cards.map(card => card.pages).filter(pages => pages.any(page => page < count)).sorted()
}

fn is_placed_alike(a: SiteMap, b: SiteMap, page: PageId) -> Bool {
  (one, other) = (a.tree.parents[page], b.tree.parents[page])
  one?.from == other?.from
    and a.tree.is_footer_only(page) == b.tree.is_footer_only(page)
    and (one is none or is_main_section(a, page) == is_main_section(b, page))
}

fn expect_stacked_despite_tags(seed: u32, spurts: Spurts) {
  list = random_list(seed, spurts)
  unused = with_unused_tags(list, seed)
  before = SiteMap.of(site_from(unused))
  after = SiteMap.of(site_from(with_links_to_tags(unused, seed)))
  for page in 0..list.size {
    if not is_placed_alike(before, after, page) { return }
  }

  expect cards_with_first(after, list.size) == cards_with_first(before, list.size)
}

test "pages that keep their places are stacked the same, whichever tags they link to" (
  seed: u32,
  spurts: Spurts,
) {
  expect_stacked_despite_tags(seed, spurts)
}

test "pages are stacked the same where tags move a sibling from the main menu to the footer" {
  expect_stacked_despite_tags(27, 5)
}

test "pages that keep their places are stacked the same, whichever skipped pages they link to" (
  seed: u32,
  spurts: Spurts,
) {
  list = random_list(seed, spurts)
  unused = with_unused_tags(list, seed)

  // Three of the tags become adverts, so that the site has both.
  [before, after] = [unused, with_links_to_tags(unused, seed)].map(tagged => {
    var site = site_from(tagged)
    for at in 0..3 {
      site.pages[list.size + at].address.segments = ["ad", "n{at}"]
    }

    samples.corrected(site, "skip /ad/*")
  }) else panic("there are two")

  for page in 0..list.size {
    if not is_placed_alike(before, after, page) { return }
  }

  expect cards_with_first(after, list.size) == cards_with_first(before, list.size)
}

test "posts that share a stack still do once they're tagged, if they're still siblings" (
  blog: TaggedBlog,
) {
  plain = SiteMap.of(blog.site(tag_count: 0))
  posts = plain.site.pages[samples.page_at(plain.site, "/blog")].links.filter(
    page => plain.site.path(page).starts_with("/blog/")
  )
  stacks = plain.deck.cards.filter(card => phrases.card_path(plain, card) == "/blog/*")
  for tag_count in [1, 3, 12] {
    tagged = SiteMap.of(blog.site(Size(tag_count)))
    if not posts.all(post => is_placed_alike(plain, tagged, post)) { continue }
    for stack in stacks {
      expect tagged.deck.cards.any(card => stack.pages.all(page => card.pages.has(page)))
    }
  }
}
