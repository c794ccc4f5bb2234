# Notes

## Rules that must always hold
1. Every page is counted exactly once: as a card, within a stack, among the orphans or as skipped.
   Or else the list is refused, with the reason.
2. A page's parent really links to it, and following parents always leads to the home page. A page
   that a visitor can click through to is never called an orphan.
3. A footer link is the parent link only when there's no other way in, on a small site too.
4. Every correction is obeyed in full, or the file is refused by its line. None makes an orphan or
   breaks the rules above.
5. No page hangs from a leaf, apart from its own list's numbered pages. The map is the same wherever
   the leaf lines stand among the other kinds of line.
6. A commented-out page leaves the same map as deleting it with its links.
7. In a list that keeps repeats, one page's mention of a footer's page never moves that page into
   the main menu, unless the list then leaves it in doubt or its pages disagree, as README.md says.
   A link in doubt stays in the menu.
8. Links among a category's products, and its sorted or numbered pages, never take a product out of
   that category, within the limits in README.md.
9. Pages share a stack only if they hang from the same card and link in the same way or have the
   same design, or are numbered pages of the lists on that card. A page with a design never shares a
   stack with a page that doesn't have it.
10. Links to tags or to skipped pages never keep two look-alike siblings out of one stack.
11. Without corrections, a category's products that have just the same links are never parted into
    different stacks, or a stack and a card. Rule 9 comes first, so they have to hang from one card
    and be in one folder.
12. No two pages on a map show the same address.
13. Nothing in a client's titles or addresses, or in a design's name, can break the picture or run
    in it.

## Other rules
Pages
- Addresses are one page if they differ only in http or https, `www.`, the case of the host's ASCII
  letters, a default port, a trailing slash, `index.html`, `.htm` or `.php`, a `#` part, percent
  escapes outside the host, the order of the query, or tracking parameters.
- An address such as `//example.com/a` counts as a whole URL, since it names a host.
- A page that's listed twice has the links of both entries. In a CSV, it's listed twice if its rows
  start again, after another page's, with its first two links.
- Only listed pages are counted. Links to anything else are left out of the map.
- `/page/7`, `?page=7` and `?paged=7` are numbered pages. A sorted page has `by`, `dir`, or a name
  that begins with `sort` or `order` in its query, in any case. The list that it sorts has to be
  listed too.
- A list's first page has the list's own address or, if that isn't listed, the number 1. Its sorted
  pages are part of it in finding menus and parents, but not for stacks or leaves.

Menus and footers
- A recurring set has at least two links, each on at least three pages.
- A link is site-wide if it's on the home page, on two thirds of the pages that have links, and on
  three quarters of the pages that such links lead to.
- Other links form a section's set if they stand side by side and share three quarters of their
  pages. Sorted pages don't count in that, except for links to numbered or sorted pages. A set with
  more than twice as many links as it has pages is content.
- Two pages of a folder are just neighbors if a third links to one of them, and under three of its
  pages have both links. They then only form a set if the lists outside that folder would make one.
- A section's menu counts as related links, as README.md describes, except:
  - if it would recur without the links from its own folder, or is on three quarters of another
    folder's pages and at least three
  - if the home page has most of it, as pages just below that one, and more than are site-wide
  - for links to numbered or sorted pages
  - on a page outside its folder that has most of it, if only the menu's pages lead there or it
    links to under three quarters of the pages in that folder that link to them
- A recurring link is in a footer if it mostly comes after its pages' other links, counting either
  links or pages. A section's footer also has to end most of its pages, though on a site with no
  main menu the site-wide footer may follow it. Any other is in a menu, as is one that's in both.
- A site-wide link is also in the footer if pages only have it after the place where they differ
  from each other. Only pages that have every site-wide link are compared. A page may have links of
  its own, or one site-wide link, above its menu or below its footer.
- A page's links to itself count in that comparison if none of the menu's and the footer's pages has
  fewer than other pages have to it, and most have just as many. One with a `#` part never counts.
- If most pages have the same number of their own links above all menus and footers, or below them,
  as with a language switch, those links don't count in telling a menu from a footer.
- What's usual for a link is judged on all its pages, and again on just those that its set leads to,
  since products or posts can outnumber the rest. Either can show a footer, or a plainer use.
- A recurring link is content on a page that has it more often than usual. So is a footer link that
  has moved up among a page's content, or that comes before content on a page with no more than half
  of the footer's other links. In a list with no repeats, so is one that's ahead of its usual place
  in the site's footer.

Parents
- From best to worst: the nearest address above the page; the home page's main menu; a page that
  lists its folder and that it links back to; one that just lists its folder; a list that only its
  own pages lead to, such as a tag's; any other link; a link that repeats a category's; a link from
  a lower address, from a page back to its list, from above the home page or from a page called
  `sitemap`; a footer link.
- "No other way in" is literal. If one blog post or an HTML site map links to the privacy page in
  its text, that page hangs there and not from the footer.
- A link repeats a category's if it's on a sorted page and the list has it in its usual order too.
  So does one between two pages of a folder, if a page outside that folder or in the main menu links
  to both but to too few for a list. At the top level, that page has to link to three.
- A list's first page speaks for its others. If it has a link and doesn't list its folder, the same
  link on another of them doesn't either. Their links to unnumbered pages rank no worse than they
  would on the first page, unless they're repeats. The parent is still the page that has the link.
  If that makes pages of one list equal, they rank as they would by themselves. The first page only
  loses a link of its own to that rank if some other page would have taken it.
- If two pages list each other, the one with the longer list is above.
- Among equals, the parent is the one fewest clicks from the home page, then one in the main menu,
  then one that links from its content. A page on a list is counted by way of that list, if it can
  be, so a featured product is no nearer than its category. Clicks never pass a skipped page.

Stacks
- Besides siblings, two kinds of pages are stacked: the children of one stack's pages, and numbered
  pages that lead one to the next. The outline names each one's real parent.
- A page's pattern is its own folder, its menus and footers, and whether it links to its parent, to
  siblings, to children and to which other folders. Numbers in a folder's name, as in dates, are
  ignored.
- If a page's parent is a numbered page, a link to any numbered page of that list is one to it.
- A link to a sibling is just that, even in a section's menu. So is a link to a page in the same
  folder that hangs from a numbered page. So is a page's link to itself, if a sibling that doesn't
  link to itself links to it too.
- A link to a child counts as it does on any siblings that have the same link. But a child in the
  main menu sets its parent apart, and so does a child below its address if a menu has them both.
- Up to two kinds of link are overlooked on a page if under a fifth of its siblings in that folder
  have them.
- Stacks are judged by the links, menus and footers that the site has without its links to tags and
  to skipped pages, so the tags that hang from a page make no difference either. A tag's folder is
  named in lower case, and the tag may be anywhere in it, as `/tag/clay/page/2` or `/tag?name=clay`.
- Links to tags do count on an index, such as `/tags`: a page that links to a tag below its own
  address, and isn't a tag itself.
- Numbered pages stack however they link only if each hangs from its own list, or from another page
  of it. Any others have to link alike, and stack only with numbered pages. One that has a design is
  stacked with the pages of that design that follow on from it.
- Pages that have children stack only in eights or more, if they're at the top level or the children
  are in their own folders. So do the pages that link like them.

Corrections
- In a pattern that has no `*`, a space in an address is written `%20`. An address may be spelled as
  the outline shows it, such as `shop.example.com/cart`. A path is on the home page's host or, if no
  such page is listed, on the first page's.
- Space around a line or a design's name is ignored. Names are otherwise compared exactly.
- A line that isn't UTF-8, or has a CR that no LF follows, is refused with exit 1.
- A line takes no page if earlier lines of its kind took all that it matches, or if it isn't a skip
  and those are all skipped. A skip may take a page that other skips would have cut off.
- An orphan is only skipped if a skip matches it.
- A move takes a page even if that already hangs where it says. It doesn't if only leaves could be
  its parent, so a later move may.
- For a move or a leaf, a page has another way in if it hangs from no footer link without the moves
  and leaves, or if a page on the map that isn't below it has a link to it outside the footer. So
  neither can swap two footer pages that mention each other.
- Leaves and moves are judged together. If they're refused, the message names a line that does harm
  along with those before it, where those alone do none. Every leaf comes before the first move.
- A page that wasn't below a leaf keeps its parent, unless a better one has now left its branch.

The outline and the picture
- The map is never saved over the list's file, even if the shell opened it as standard input, or
  over the corrections' file. What comes down a pipe can be saved over.
- An address is shown with its escapes decoded, except for bytes that aren't UTF-8, an escaped `/`
  or `?` in a path, an escaped `&` in a query, and a `%` that would pass for an escape. A control
  character, a mark of direction, a space that's last or follows another, and a `%` in a host are
  shown escaped too. Escapes are in capitals.
- In the picture, a page with no title is named from the end of its address. A control character in
  a title is drawn as �, and a change of direction is left out.
- Each child of the home page that has children or is in the main menu gets a column. The rest share
  two: one for the home page's content, and one for its footer. Columns wrap after seven.
- Cards more than six levels deep stop indenting, and name their parents by the end of the address.
- The picture lists only the first eight menus and footers.
