# Reviews

Bugs 1, 2, 6, 7 and 8 have been fixed. The owner has decided that the other findings stay as limits.

## 2027-01-07, at 33f171d

Tried: 26,000 random sites with leaves or other corrections; 5,000 shops and 3,000 blogs built from
known designs; 3,000 pictures of odd addresses; blogs, chains and calendars of up to 65,000 pages,
in three orders; odd spellings and CSVs; lists that were cut short, doubled, linked or piped.
Nothing panicked, no run took over 7 seconds, and no accepted leaf line left a wrong page under a
leaf. Those blogs all got their posts back. Many shops didn't get their products or categories back.

Below, `/a: /b /c` is a page and the links in its text. Every page has the menu `/ /shop /about`
before those and, unless it says otherwise, the footer `/terms /privacy` after them. Each page
that's linked to is in the list, with no text if none is given. `/` is listed first.

### Bugs, worst first

**1. A category loses its products if they link to each other, and `leaf` doesn't give them back.**

    /: /sale
    /sale: /p/a
    /shop: /shop/mugs
    /shop/mugs: /p/a /p/b /p/c
    /p/a: /p/b /p/c
    /p/b: /p/a /p/c
    /p/c: /p/a /p/b

- Right: with `leaf /sale`, one stack of three under `/shop/mugs`. That page lists their folder,
  which NOTES.md ranks above any other link, and README.md says that the leaf gives them back.
- Got: `/p/b` and `/p/c` hang from `/p/a`, and there's no stack.
- It needs no leaf. With no sale and `/: /p/a`, all three leave the category, though "a featured
  product is no nearer than its category".
- Of 1,247 generated shops with a footer, three to nine products in a category and up to three
  related ones on each product, 863 had a wrong parent after `leaf /sale*`.

**2. A category that has a second page becomes the parent of the other categories.**

    /shop: /c/mugs /c/jugs /c/pots
    /c/mugs: /c/mugs /c/jugs /c/pots /p/m1 /p/m2 /p/m3
    /c/jugs: /c/mugs /c/jugs /c/pots /p/j1 /p/j2 /p/j3
    /c/pots: /c/mugs /c/jugs /c/pots /p/p1 /p/p2 /c/pots?page=2
    /c/pots?page=2: /c/mugs /c/jugs /c/pots /p/p3

Each of the nine products also links back to its category, as in `/p/m1: /c/mugs`.
- Right: all three categories under `/shop`, which lists them. That's the map if `/c/pots` has its
  three products on one page, and "a list's numbered pages count as one list".
- Got: `/c/mugs` and `/c/jugs` hang from `/c/pots`, by its sidebar, with all their products.

**3. On a site with no footer, a category's links pass for one, and a harmless leaf is refused.**
This site has no footer.

    /: /sale
    /sale: /p/a /p/hat
    /shop: /shop/mugs /p/hat
    /shop/mugs: /shop/care /p/a /p/b /p/c
    /p/a: /shop/mugs /p/b /p/c
    /p/b: /shop/mugs /p/a /p/c
    /p/c: /shop/mugs /p/a /p/b

- Right: no page is `[footer only]`, and `leaf /sale` puts the three under `/shop/mugs`. README.md's
  cases that mislead the search for footers don't include this one.
- Got: a "Section footer" of the three products, with `/p/b` and `/p/c` as `[footer only]` under
  `/p/a`. `leaf /sale` exits 1: "it would hang /p/a from a footer link".
- A shop of 130 pages with no footer, whose products had a breadcrumb and four related ones, had its
  last category drawn under one of its own products, and `leaf /sale` was refused.
- A blog with no footer, whose pager links to all its four pages, has pages 2 to 4 as
  `[footer only]`.

**4. A page that's listed twice loses a mention of a footer's page that only its later entry has.**
This happens if two crawls are joined and the page changed between them.

    /: /news
    /about: /team
    /shop:
    /shop: /privacy

- Right: `/privacy` under `/shop`, by rule 3, since such a page "has the links of both entries".
  That's the map if the two entries change places.
- Got: `/privacy  [footer only]` under `/`.

**5. `%20` doesn't stand for a space in a pattern that has a `*`.** The list is this CSV.

    page,link
    /,/my docs/a
    /my docs/a,

- Right: `skip /my%20docs/*` skips that page. NOTES.md says "Write a space in an address as `%20`".
- Got: exit 1, "it takes no page". `skip /my*docs/*` works.

### For the owner to decide

Each was tried. They're known limits or look deliberate, but could hurt a user.
- `leaf /sitemap` is refused if an HTML site map names a footer's page, as most do. `leaf /sale*` is
  refused if the sale has a `/sale?sort=price`. These are the two open questions in NOTES.md.
- A leaf's links still count in clicks. So after `leaf /sale`, the only product of `/shop/men/hats`
  hangs from a sale product that mentions it, and not from its category.
- A move or a skip can change the parents of pages that it has nothing to do with. A move to where
  the page already hung did so on 6 of 20,000 random sites.
- If pages are listed by path and their links by whole URL, every page but the home page is an
  orphan, with exit 0 and nothing under "Linked to, but not in the list".
- Only a `#` at the margin is a comment. In `/a # was /b` or an indented `# /b`, `/b` is still a
  link, and can make a parent. After `## /old`, that page's links go to the page above. A note such
  as `# /a and /b are new` drops the links below it. None gives a warning.
- A page whose links are all written twice in a row takes the footer's pages as its children.
- In a CSV headed `Source,Link,Destination`, where `Link` is the link's text, that column is read as
  the links, and every page but the home page is an orphan.
- If `--corrections` is given twice, the first file is ignored without a word.
- `cat list | tmp/main -o list` replaces the list with its map. The program can't tell, but NOTES.md
  says that this never happens to a list on standard input.

## 2027-01-07, second review, at 3a0e46e

Tried what the first didn't: shops and small firms' sites built from known designs, with nearly
every mix of up to three features, such as sort orders, previous and next links, brands, doubled
menus and login links; 1,500 of those shops again as CSVs, shuffled, tagged and corrected; blogs of
up to 100 posts, for their stacks; sites in two languages or on two hosts; every ASCII mark in an
address; a wiki of 50,000 pages, a manual with a sidebar of 2,000 links, forums, and 20,000
corrections. Nothing panicked, no run took over about 7 seconds, and each CSV gave the same outline
as its list.

Sites are written as in the first review, with the same menu and footer unless it says otherwise.

### Bugs, worst first

**6. A category that can be sorted loses its products, if they have previous and next links.**

    /: /news
    /news: /p/b
    /shop: /shop/mugs
    /shop/mugs: /shop/mugs?sort=name /p/a /p/b /p/c /p/d
    /shop/mugs?sort=name: /p/a /p/b /p/c /p/d
    /p/a: /p/b
    /p/b: /p/a /p/c
    /p/c: /p/b /p/d
    /p/d: /p/c

- Right: all four under `/shop/mugs`. It lists their folder, which NOTES.md ranks above a mention.
  Unlike in bug 1, they do hang there if the sorted page is left out of the list.
- Got: `/p/b` under `/news`, `/p/a` and `/p/c` under `/p/b`, no stack, and a "Section menu" of
  `/p/c /p/d`. `skip *?sort=*` doesn't give them back.
- Of 200 generated shops with previous and next links, featured products and three sort orders, all
  200 had a product with a wrong parent. Without the sort orders, none had.

**7. A blog's newest posts leave its stack if the home page shows them.** The menu is
`/ /blog /about`.

    /: /blog/a /blog/b /blog/c
    /blog: /blog/a /blog/b /blog/c /blog/d /blog/e
    /blog/a: /blog/b
    /blog/b: /blog/a /blog/c
    /blog/c: /blog/b /blog/d
    /blog/d: /blog/c /blog/e
    /blog/e: /blog/d

- Right: one stack of five, as when the home page has no text. They're siblings that only link to
  their neighbors, and no page has a menu of posts. README.md's case of neighbors needs tags.
- Got: five cards, no stack, and a "Section menu, on 4 pages: /blog/a /blog/b".
- Every such blog that was tried, of 10 to 100 posts, had at least three cards too many.

**8. Of six products with just the same links, one is left out of the stack.**

    /shop: /p/a /p/b /p/c /p/d /p/e /p/f
    /p/a: /delivery /returns

The other five have the same two links.
- Right: one stack of six, since SPEC.md stacks "siblings with the same linking pattern". They're
  all stacked if there are only five, or if they only link to `/delivery`.
- Got: a card for `/p/a`, with those two pages under it, and a stack of five. With 200 products it's
  a card and a stack of 199, so the quote has a design too many.

**9. In a list without repeats, one link to a `#` part on any page hides a mention on another.**
This is the whole list, and no line of it has a link twice.

    /
      / /shop /about /news /terms /privacy
    /about
      / /shop /about /team /terms /privacy
    /shop
      / /shop /about /privacy /terms
    /terms
      / /shop /about /terms /privacy
    /privacy
      / /shop /about /terms /privacy
    /news
      / /shop /about /about#history /terms /privacy
    /team
      / /shop /about /terms /privacy

- Right: `/privacy` under `/shop`, whose text mentions it, by rule 3. That's the map without
  `/about#history`, which has nothing to do with either page. A crawler that drops repeated URLs
  would keep that link.
- Got: `/privacy  [footer only]` under `/`. `/index.html` in that link's place does the same.

**10. A footer that ends with a link to the home page is taken for a menu, if the home page has no
footer.** The footer is `/terms /privacy /`, as with a copyright line, on every page but `/`.

    /: /news
    /about: /team
    /team: /privacy

- Right: `/privacy` under `/team`, by rule 3, and `/terms` as `[footer only]`. That's so if the home
  page has the footer too. README.md's cases that mislead the search don't include this one.
- Got: a "Section menu" of `/terms /privacy`. Both hang from `/about`, by its footer, with no mark.

**11. Some links that a browser follows are dropped without a word, which makes false orphans.**

    /
      /shop\mugs.html
    /shop/mugs.html

- Right: `/shop/mugs.html` under `/`, by rule 4, since Chromium reads that link as that page. Or at
  least the link is named under "Linked to, but not in the list".
- Got: an orphan, exit 0, and no sign of the link. A `\` in a query does the same.
- So does a link to `https://bücher.de/a` on the site `https://xn--bcher-kva.de/`, which is the same
  host. On `https://bücher.de/`, so do `BÜCHER.de` and `b%C3%BCcher.de`, though NOTES.md says that
  the host's case and percent escapes make no difference.

### For the owner to decide

Each was tried. They follow the rules as written, but could hurt a user.
- If `/blog` is only in the footer, and the home page shows a post that links back to it, the whole
  blog hangs from that post. `move /blog under /`, `move /blog/a under /blog` and `leaf /blog/*` are
  all refused, since they'd hang it from the footer.
- If `/shop` shows three of a category's six `/p/*` products, it takes them from the category, even
  though their breadcrumbs name both.
- If a list begins with `https://example.com/en/`, has no `/`, and has `https://shop.example.com/`,
  the shop is the home page, and the main site hangs from it or is orphaned. The outline doesn't
  name the shop's host. `--home example.com/en`, as the outline spells it, "isn't in the list".
- `?q=a+b` and `?q=a%20b` are two pages, so one can be an orphan though the other is linked to.
- `design /a Article # later` names the design `Article # later`, which adds one to the sum if other
  pages have `Article`.
