// Generates small sites with many links.
import ../helpers/samples { framed_site }
import ../site { Site }

pub const page_count = 14

pub type Page = Int where 0 <= it < page_count

// A generated site is made of single links, of a page that lists a run of others, and of a shared
// frame.
pub type Feature = link(Page, Page) | list(Page, Page, Page) | menu(Page) | footer(Page)

fn path_of(page: Page) -> Text {
  if page == 0 { "/" } else if page < 4 { "/s{page}" } else { "/s{1 + page / 9}/p{page}" }
}

pub fn dense_site(features: [Feature]) -> Site {
  var content = List<Text>.filled(page_count, ""), menu = "", footer = ""
  for feature in features {
    match feature {
      :link(from, to) => content[from].add(" {path_of(to)}")
      :list(from, a, b) => for to in min(a, b)..=max(a, b) { content[from].add(" {path_of(to)}") }
      :menu(to) => menu.add(" {path_of(to)}")
      :footer(to) => footer.add(" {path_of(to)}")
    }
  }

  lines = List.filled_by(page_count, page => "{path_of(page)}:{content[page]}")
  framed_site(menu, footer, lines.join("\n"))
}
