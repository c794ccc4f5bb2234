import ./crawl
import ./generators/random_sites { Spurts, random_list }
import ./helpers/samples { site_from, site_of }
import ./site { Site }

// What the outline says about one page. `stack` is the number of its stack's heading line.
data Reading { path: Text, title: Text, parent: Text?, is_footer_only: Bool, stack: Size? }

// A page's parent is the one that it names, or else the nearest page above it that's one step less
// indented.
fn read_pages(lines: [Str]) -> List<Reading> {
  var readings = List<Reading>(), last_at_indent = Map<Int, Text>(), heading = 0
  for at, line in lines {
    indent = line.size - line.trim_start().size
    is_stacked = line.trim_start().starts_with("| ")
    [path, title, ..] = line.trim_start().trim_prefix("| ").split_text("  ").list()
      else panic("every page has a title")
    if title.starts_with("[stack of ") {
      heading = at
      count = lines[at + 1..].find_where(next => not next.trim_start().starts_with("| "))
      expect title == "[stack of {count else (lines.size - at - 1)}]"
      last_at_indent[indent] = "some page of a stack"
      continue
    }

    var parent: Text? = last_at_indent.get(indent - 2)
    if line.cut_text("[under ").1 is some(named) { parent = named.trim_suffix("]") }
    if not is_stacked { last_at_indent[indent] = path }
    readings.push(Reading {
      path,
      title,
      parent,
      is_footer_only: line.contains("[footer only]"),
      stack: if is_stacked { heading } else { none },
    })
  }

  readings
}

test "the outline reads back as the tree, the cards and the orphans" (seed: u32, spurts: Spurts) {
  list = random_list(seed, spurts)
  map = SiteMap.of(site_from(list))
  text = write(map)
  sections = text.split_text("\n\n").list()
  readings = read_pages(sections[1].lines())

  placed = map.deck.cards.flat_map(card => card.pages)
  expect readings.size == placed.size
  for at, page in placed {
    link = map.tree.parents[page]
    expect readings[at].path == list[page].address and readings[at].title == list[page].title
    expect readings[at].parent == link.map(way => list[way.from].address)
    expect readings[at].is_footer_only == (link?.offer.is_footer else false)
  }

  expect readings.filter_map(one => one.stack).group_by(stack => stack).map((_, all) => all.size)
    == map.deck.cards.map(card => card.pages.size).filter(size => size > 1)

  orphans = sections.first_where(section => section.starts_with("Orphans:\n")) else "Orphans:"
  expect orphans.lines()[1..].map(line => "{line}")
    == map.deck.orphans.map(page => "  {list[page].address}  {list[page].title}")
}

test "a chain that's too deep to indent names its parents" {
  chain = List.filled_by(9, n => "/p{n}: /p{n + 1}").join("\n")
  lines = write(SiteMap.of(site_of(chain))).lines().map(line => "{line}")
  expect lines[8..11]
    == ["            /p6", "            /p7  [under /p6]", "            /p8  [under /p7]"]
}

test "an address or a title can't add a line or control the terminal" {
  text = write(SiteMap.of(Site.of(crawl.parse("/a%0Ab Red\u{1b}[31m"))))
  expect text.lines().size == 3 and not text.contains("\u{1b}")
}

test "numbered pages that lead one to the next are one stack, and so is what they list" {
  site = site_of("""
    /: /blog
    /blog: /blog/page/2
    /blog/page/2: /p/a /blog/page/3
    /blog/page/3: /p/b /blog/page/2 /blog/page/4
    /blog/page/4: /p/c
    {"/p/a /p/b /p/c".replace(" ", "\n")}
    """)
  expect write(SiteMap.of(site)) == """
    8 pages = 2 cards + 6 in 2 stacks + 0 orphans

    /
      /blog
        /blog/page/*  [stack of 3]
        | /blog/page/2
        | /blog/page/3  [under /blog/page/2]
        | /blog/page/4  [under /blog/page/3]
          /p/*  [stack of 3]
          | /p/a  [under /blog/page/2]
          | /p/b  [under /blog/page/3]
          | /p/c  [under /blog/page/4]

    """
  expect SiteMap.of(site, min_stack: 4).deck.cards.size == 8
}

test "a design comes last on its line, and can't control the terminal either" {
  site = site_of(List.filled_by(7, n => "/p{n}: /p{n + 1}").join("\n") + "\n/p7")
  text = write(samples.corrected(site, "design * Red\u{1b}[31m"))
  expect text.lines()[1] == "1 design = 1 named + 0 unnamed" and not text.contains("\u{1b}")
  expect text.ends_with(
    "/p7  [under /p6]  [design: Red\u{fffd}[31m]\n\nDesigns:\n  Red\u{fffd}[31m: 8 pages\n"
  )
}
