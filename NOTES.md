# Notes

## Open questions
- SPEC.md gives no input format. The program reads a plain list of pages with their links indented
  below them.
- SPEC.md doesn't define an orphan. Here it's a page that no chain of links from the home page
  reaches, even if another orphan links to it.

## Rules that must always hold
1. Every page is counted exactly once: as a card, within a stack or among the orphans.
2. A page's parent really links to it.
3. A footer link is the parent link only when there's no other way in.
4. Following parents from any page leads to the home page, and a page that a visitor can click
   through to is never called an orphan.
5. Pages share a stack only if they hang from the same card and link in the same way.
6. Nothing in a client's titles or addresses can break the picture or run in it.
