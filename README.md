# Site Map From Links

This command is for a freelancer who has to quote for redesigning a website. You give it a list of
the site's pages and the links on each, and it draws the site's hierarchy as an SVG site map. It
tells menus and footers from content, gives each page its most plausible parent, gathers look-alike
pages into counted stacks, and sets apart the orphans, which no chain of links from the home page
reaches. It doesn't visit the site, so the list comes from you or from a crawler.

## Making a map

Build the program with `stet build`, which writes it to `tmp/main`. Then save this list as
`tmp/pages.txt`. Each page is at the margin, and its links are indented below it, in page order.

    / Kiln & Co
      / /shop /about /terms /privacy
    /shop Shop
      / /shop /about /shop/mug /shop/jug /shop/pot /terms /privacy
    /shop/mug
      / /shop /about /terms /privacy
    /shop/jug
      / /shop /about /terms /privacy
    /shop/pot
      / /shop /about /terms /privacy
    /about About us
      / /shop /about /terms /privacy
    /terms
      / /shop /about /terms /privacy
    /privacy
      / /shop /about /terms /privacy
    /sale-2019

`tmp/main tmp/pages.txt --format text` prints its outline:

    9 pages = 5 cards + 3 in 1 stack + 1 orphan

    /  Kiln & Co
      /shop  Shop
        /shop/*  [stack of 3]
        | /shop/mug
        | /shop/jug
        | /shop/pot
      /about  About us
      /terms  [footer only]
      /privacy  [footer only]

    Orphans:
      /sale-2019

    Repeated navigation:
      Main menu, on 8 pages: / /shop /about
      Footer, on 8 pages: /terms /privacy

The first line is the sum that a quote rests on. A card is a page that's drawn by itself, and a
stack is several that link alike, and so probably share a design.

To get the picture, run `tmp/main tmp/pages.txt -o tmp/map.svg`, and open that file in a browser.
Point at a stack to see its pages. `examples/pottery.txt` is a larger list to try, whose sum is
`60 pages = 20 cards + 37 in 6 stacks + 3 orphans`.

If a map looks wrong, see [Limits](#limits), and mend it with [corrections](#corrections).

| Option | What it does |
|-|-|
| `-o FILE` | It saves the map, instead of printing it. |
| `--format text` | It writes an outline that names every page, every menu, and the addresses that are linked to but missing from the list. |
| `--home ADDRESS` | It chooses the home page. By default that's the first page with the fewest steps in its address. |
| `--min-stack N` | It sets the fewest pages that make a stack, which is 3 by default. |
| `--corrections FILE` | It skips pages, makes them leaves, moves them and names their designs, as below. |

The command exits with 1 for a mistake in the list or the corrections, and with 2 for a bad option
or a file that it can't use.

## The list

The list is UTF-8, in a file or on standard input. Each page starts at the margin, with its path or
URL and then any title. Its links are indented below it. A `#` at the margin starts a comment.

    https://example.com/ Welcome
      /about /blog
    /about About us
      /
    /blog
      / https://example.com/about

Or use a crawler's CSV of hyperlinks, with a row for each link. The page's column is called `page`,
`source`, `from`, `address` or `url`, and the link's is `link`, `destination`, `target` or `to`.
`title` is optional. A page with no links needs a row with the link left empty.

    page,link,title
    /,/about,Welcome
    /about,,About us

**Keep each page's links in the order they appear on it,** with repeats if you have them. That's how
a footer is told from a menu. If links are whole URLs, give the first page by its whole URL too.
Pages that are listed by path are on the first page's host.

To leave a page out, put a `#` before its address, with at most one space between them. That takes
out its links too, up to the next page. So does any comment that begins that way with `/`, `http://`
or `https://`. Any other comment is one line.

A list can't be counted, and so is refused, if:
- Its first page is given by its path, and a later page by its whole URL. Give the first page by its
  whole URL.
- A page's `#` part begins `#/` or `#!` and has more after that, such as `/#/about`. Write such
  pages, and the links to them, as paths. A link's `#` part is always dropped.
- It has no indented links, and a page's line goes on from its address to another by a comma, a
  semicolon or a tab. That's taken for a CSV, which needs a header.
- It has a CR that no LF follows, outside a CSV's quotes. End its lines with LF or CRLF.

## Corrections

A file of corrections changes the map where you know better than the links do.

    tmp/main examples/pottery.txt --corrections examples/pottery-corrections.txt -o tmp/pottery.svg

The file is UTF-8, with one correction on each line. Blank lines and those that begin with `#` are
ignored. A pattern is one word: an address in any spelling or, if it has a `*`, a pattern for whole
addresses as the outline shows them. `*` stands for any characters, or none.

| Correction | What it does |
|-|-|
| `skip PATTERN` | It takes pages out of the job, with any that the home page only reaches through them. They aren't drawn, and links to them make no difference to stacks. |
| `leaf PATTERN` | It keeps anything from hanging from these pages, but for their own lists' numbered pages. A page that would have takes its best other parent. Leaves apply wherever they're written, and have no mark on the map. |
| `move PATTERN under PATTERN` | It hangs each page that matches the first pattern from the best page that matches the second, links to it and isn't a leaf, with the same exception. The home page and the orphans never move. |
| `design PATTERN NAME` | It gives pages a design, named by the rest of the line. Those that hang from one card make one stack, however they link, and never share it with other pages. |

Where lines of one kind overlap, the first to take a page keeps it, so put exceptions first. Skipped
pages take no part in leaves, moves or designs. As with any stack, it takes `--min-stack` pages,
orphans and the main menu's top-level pages aren't stacked, and pages that hang from footer links
stack apart.

If a sale has taken the categories' products, `leaf /sale*` gives them back, and `/sale?page=2`
stays under `/sale`. Without the `*`, that second page isn't a leaf, and may keep its products.

The example's sums are then `60 pages = 16 cards + 39 in 6 stacks + 2 orphans + 3 skipped` and
`22 designs = 4 named + 18 unnamed`. Each card, stack or orphan without a design is one unnamed.

No map is made, and the message names the line, if:
- A line is none of the four, or takes no page.
- A skip or a leaf takes the home page.
- A move or a leaf would cut a page off from the home page, or hang one from a footer link when it
  has another way in. A link in a leaf's text is still a way in. The message names that page too.

## Limits

The map is a guess from links alone, so read the outline before you quote. These limits start with
the ones that you're likeliest to meet. Unless one says that it's refused, there's no warning.

### Pages that seem to be orphans
- If pages are listed by path and their links by whole URL, every page but the home page is an
  orphan. Give the first page by its whole URL.
- The same happens if a CSV has the links' text in a column called `Link`, as in
  `Source,Link,Destination`. Rename that column.
- If the list has `example.com/en/` and `shop.example.com/` but no `example.com/`, the shop is taken
  for the home page, and the outline doesn't name its host. Pass `--home https://example.com/en/`.
  `--home` takes a path or a whole URL, and refuses the outline's spelling, `example.com/en`.
- `?q=a+b` and `?q=a%20b` are two pages. Spell them alike.
- A link with a `\` in it is dropped. So is one that spells the host differently, as `BÜCHER.de`,
  `b%C3%BCcher.de` and `xn--bcher-kva.de` do for `bücher.de`. Write such a link as a plain path.

### Shops and blogs
- A product with no related links doesn't share a stack with those that have some. Give them all one
  design, as in `design /p/* Product`.
- If `/shop` shows three of a category's products, it can take them from the category, even if their
  breadcrumbs name both. `move /p/* under /shop/*` gives them back.
- On a site with no footer, products that link to each other can pass for a section's footer, and so
  can a blog's pager. They're then marked `[footer only]` or leave their category, and a leaf that
  should give them back is refused. Take the products' links to each other out of the list.
- If a blog is only in the footer, and the home page shows a post that links back to it, the whole
  blog hangs from that post. Moves and leaves that would mend it are refused, so take the home
  page's link to the post out of the list.
- A sorted page is known by its query, such as `?sort=`, `?order=` or `?orderby=`. Any other is a
  list of its own. You can skip such pages.
- `?page=7` is always a numbered page, so an old site that names all its pages that way gets one
  stack of pages that needn't link alike.

### Corrections that surprise
- `leaf /sitemap` is refused if that page is the only one to mention a footer's page. Use
  `skip /sitemap`.
- `leaf /sale*` is refused if the sale has a sorted page, which it would cut off. Add
  `skip /sale?sort=*`.
- A leaf's links still count in clicks from the home page. So after `leaf /sale`, a category's only
  product may hang from a sale product that mentions it. Add a move for it.
- A move or a skip can, rarely, change the parent of a page that it has nothing to do with. Compare
  the outlines, and move that page back.
- `%20` isn't a space in a pattern that has a `*`, so `skip /my%20docs/*` is refused. Write
  `skip /my*docs/*`.
- A design's name is the whole rest of its line, so `design /a Article # later` names another design
  than `Article`. Put comments on lines of their own.
- If `--corrections` is given twice, the first file is ignored. Join the two files.

### Editing and saving the list
- Only a `#` at the margin starts a comment. In an indented `/a # was /b`, `/b` is still a link.
- After `## /old`, that page's links go to the page above. Use a single `#`.
- A note such as `# /a and /b are new` drops the links below it. Begin a note with a word.
- `cat list | tmp/main -o list` replaces the list with its map, since the program can't tell where a
  pipe comes from. Name the list as a file, and that's refused.

### Links that pass for a section's menu
A list can't tell a section's menu from pages that link to each other, such as related products. So
links from a page's own folder can show a menu, but can't take its list away. Such a menu is shown,
but counts as content unless it also recurs outside that folder. Where that gives a page the wrong
parent, add a move.
- Related links may be shown as a section menu. Previous and next links can be too, as with two
  pages, with three that have breadcrumbs, or with top-level pages that an archive lists.
- On a small site, a page that has a real sidebar may be taken to list its pages. So a category may
  take a post from its blog, if most of the posts are in the sidebar.
- Products stay a menu, and can leave their category, if six or more other lists have the same ones,
  or nearly every page of a folder does. The same goes if the home page and most of the site link to
  them.
- A category's products have to share a folder that the category isn't in, unless it's in the main
  menu. At the top level it takes three, and they can still leave if other top-level pages, such as
  a sale, link to them too.
- A page keeps its own card if a menu has pages below its address, though its siblings have that
  menu too.

### Where the main menu ends
The main menu ends where a page's text begins, so a small site needs some text with a link in it.
- If no page shows where the menu ends, as when all pages have just the same links, they're all one
  main menu. In a list without repeats, it takes a link to a page that's in neither menu nor footer.
- A link that's in doubt stays in the menu. That's one that comes before the place where the pages
  differ, on every page. So if all the text there is begins with a link to the footer's first page,
  that page is shown in the main menu: the list would be the same if it ended the menu and the text.
  If the list leaves out pages' links to themselves, that page's own text can't settle it.
- If pages disagree, a link is in the footer if they have more text above it than below it. With
  little text, one odd page can tip that either way, such as one whose menu is open or out of order.
- A link that three quarters of the pages have twice is taken to be in their menus and footers
  twice, and not to be mentioned.

### Footers that are misread
A mention is a link to one of the footer's pages from a page's text. Several of these limits only
affect a list without repeats, so have your crawler keep repeated links.
- A mention that's the last link of its page's text passes for a footer link if the page has no
  footer. In a list without repeats, it also does if it leads to the footer's first page or to a
  section's footer, or if most pages have a mention there.
- In a list without repeats, one page that links to another in two spellings, such as `/about` and
  `/about#history`, hides every mention that ends a page's text.
- In a list without repeats, a page whose footer is in an unusual order seems to mention its pages.
- A page that's listed twice, as when two crawls are joined, loses a mention that only its later
  entry has. Keep just the later entry.
- A footer that ends with a link to the home page passes for a menu if the home page has no footer.
  Add the footer's links to the home page's entry.
- A section's own footer passes for a menu if the site has a main menu and its footer comes after.
- A page whose links are all written twice in a row seems to mention everything in its footer, and
  takes those pages as its children. Delete the second copy.
- Posts that link to their neighbors can pass for a section's footer if the same tags list them.
  Such a post then hangs from its neighbor, and both leave the blog's stack.

### Large sites
A shop of 100,000 pages and 6 million links takes about 7 seconds, or 13 if it has tags. Skipping
pages adds about 3, and leaves add less than 1.

## What's proved and what's tested

`stet prove` checks the proofs, and `stet test --scripts` runs the tests.

These rules are proved for every map, with or without corrections:
- Every page is counted exactly once: as a card, within a stack, among the orphans or as skipped.
- Every page on the map but the home page has a parent that really links to it, and following
  parents always leads to the home page.
- Each card or stack is placed one level below the one that holds its pages' parents, in that one's
  branch. But a numbered page may share a stack with its parent, if both are pages of one list.
- A page is an orphan only if no chain of links reaches it from the home page, even through skipped
  pages.
- A page that can be reached without a footer link or a skipped page never hangs from a footer link.
  If a page does hang from one, every other link to it is in a footer, on an orphan, on a skipped
  page or on a page below it.
- The pages that a skip takes are skipped. Any other page stays on the map if a page on the map
  links to it. With no corrections, no page is skipped.
- No page hangs from a leaf, apart from the numbered pages of that leaf's own list. The home page is
  never a leaf.
- A moved page hangs from one of the pages that its move allows.
- No stack mixes two designs, or pages with and without one.

The proofs stop here:
- They don't show that a parent is the right one, or that a stack's pages look alike. Any map that
  keeps the rules above would pass, and the limits include shops that get wrong parents.
- Reading the list, telling which addresses are one page, and writing the picture, the outline and
  their sums are only tested.
- "Footer" means the links that the program takes for one. That's a guess, which can miss a footer
  or take other links for one, such as a category's products on a site with no footer.
- Finding the pages that a correction takes, the parents that a move allows and the list that a
  numbered page belongs to is only tested. So is passing what's found from step to step.
- That moves and leaves cut off no page and hang none from a needless footer link is checked on
  every run, which refuses them if they do. That harmless corrections are accepted is only tested.
- They cover runs that finish. Each run checks that it has put every page on the map on just one
  card or stack, and would stop rather than give a wrong count.

These rules are only tested, mostly on generated sites:
- The usual spellings of an address give one page, with the links that the list has for it.
- A commented-out page gives the same site as deleting it with its links. Each kind of list that
  can't be counted is refused by its line, and the lists that are only like them are read.
- A planted menu and footer are found, and a link to a footer's page from a page's text is seen as
  another way in, even if most pages have one. A language switch changes neither.
- The menu and footer are also found on a small site whose text only links to their pages, and one
  with no footer gets none. No one mention moves a footer's page to the menu, within the limits
  above.
- Pages that share a stack link alike, continue a list or have one design, as a separate plain model
  judges it. Pages of one design on one card make one stack.
- Corrections take the pages that a plain model says, or are refused by a line that's at fault. The
  sum of designs counts what the outline shows, and each shape in the picture shows its own design.
- Each page has the best parent that the corrections allow, outside its own branch. The map is the
  same wherever the leaf lines stand, and leaves that had no children don't change it.
- Pages that keep their parents are stacked the same whichever tags or skipped pages they link to,
  and tagging a blog parts none of its posts while they're still siblings. A tag is a page inside a
  folder named `tag`, `tags` or `tagged`.
- A numbered page has as good a claim to its items as its list's first page would.
- Read back from the SVG, each card has one line, from its parent's card. More than six levels down
  it names its parent, and has a line only if that's just above it. Each card and orphan shows its
  own title and address, and the heading's sum counts what's drawn. The outline reads back too.
- Hostile text in the host, a title, an address or a design's name changes no markup and is cut to
  fit, and the picture parses as XML. Widths are estimated from Arial, so unusually wide letters can
  overflow.
- Sites that are generated from a hierarchy get its parents back, with breadcrumbs, featured
  products, tags and sections in the footer. So do two large shops.
- A shop's categories hang from it, and each one's products are stacked under the page that lists
  them, whichever of each other they link to. That's so with featured products, a sale, a sidebar of
  categories, and sorted or numbered pages, within the limits above.
- Products with just the same links that hang from one card are never parted.
- Posts that link to their neighbors are one stack and no menu, though the home page and archives
  list them too. A sidebar of recent posts is still found.
- No two pages show the same address, in the outline or in the picture's tooltips. A card may cut a
  long one short, and different letters may look alike.
