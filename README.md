# Site Map From Links

Works out a website's hierarchy from a list of its pages and the links on each, and draws it as an
SVG site map. It tells menus and footers from content, gives each page its most plausible parent,
turns look-alike pages into counted stacks, and sets orphan pages apart.

    stet build
    tmp/main examples/pottery.txt -o tmp/pottery.svg
    tmp/main examples/pottery.txt --format text

The map is headed by the sum that a quote rests on, here
`60 pages = 20 cards + 37 in 6 stacks + 3 orphans`. In a browser, point at a stack to see its pages.

| Option | |
|-|-|
| `-o FILE` | Saves the map, instead of printing it. |
| `--format text` | An outline that names every page, every menu, and the addresses that are linked to but missing from the list. |
| `--home ADDRESS` | The home page. By default it's the first page with the fewest steps in its address. |
| `--min-stack N` | The fewest pages that make a stack, 3 by default. |

It exits with 1 for a mistake in the list, and with 2 for a bad option or a file that it can't use.

## The list

The list is UTF-8, in a file or on standard input. Each page starts at the margin, with its path or
URL and then any title. Its links are indented below it. A `#` at the margin starts a comment.

    https://example.com/ Welcome
      /about /blog
    /about About us
      /
    /blog
      / https://example.com/about

Or use a crawler's CSV of hyperlinks, with a row for each link. The page's column is called `page`,
`source`, `from`, `address` or `url`, and the link's is `link`, `destination`, `target` or `to`.
`title` is optional. A page with no links needs a row with the link left empty.

    page,link,title
    /,/about,Welcome
    /about,,About us

**Keep each page's links in the order they appear on it,** with repeats if you have them. That's how
a footer is told from a menu. If links are whole URLs, list at least one page by its whole URL too.

## What's proved and what's tested

Proved, for any pages and links once they've been read:
- Every page is counted exactly once: as a card, within a stack or among the orphans.
- Every page but the home page and the orphans has a parent that really links to it, and following
  parents always leads to the home page.
- A page is an orphan only if no chain of links reaches it from the home page.
- A page that can be reached without a footer link never hangs from one. If a page does hang from
  one, every other link to it is in a footer, on an orphan or on a page below it.

The last point is about the links that were found to be in footers. Finding them is a heuristic, and
is only tested. So are reading the list, matching addresses, which parent is the most plausible,
which pages stack, and that the picture and the outline show what was worked out, with titles and
addresses escaped. A shop of 100,000 pages and 6 million links takes about 6 seconds.
