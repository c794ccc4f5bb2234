// A link, and what it is on its page. A related link is content for some purposes and part of a
// menu for others, so each purpose has its own question here.
import ./site { PageId }

// `bar` is a position in `Navigation.bars`.
pub type Role =
  | text     // in the page's own content
  | related  // in a section's menu that could as well be the page's own content
  | section_menu(bar: Size)
  | main_menu(bar: Size)
  | footer(bar: Size)

pub data Link { to: PageId, role: Role = :text }

// A related link is content in finding lists and their items, and belongs to no bar.
pub fn Link.counts_as_content(self) -> Bool { @role is :text | :related }

// A related link isn't as good as one in the text, where two parents are otherwise equal.
pub fn Link.is_in_text(self) -> Bool { @role is :text }

// A related link is in a menu in finding the siblings and subsections that a menu shows.
pub fn Link.looks_like_menu(self) -> Bool { @role is :related | :section_menu(_) | :main_menu(_) }

pub fn Link.is_in_main_menu(self) -> Bool { @role is :main_menu(_) }

pub fn Link.is_footer(self) -> Bool { @role is :footer(_) }

// Returns the bar that the link counts as part of, which is none just if it counts as content.
pub fn Link.bar(self) -> Size? {
  match @role {
    :text | :related => none
    :section_menu(bar) | :main_menu(bar) | :footer(bar) => bar
  }
}
