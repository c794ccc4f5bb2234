// What the picture writes on each card, and how that's cut to fit.
import unicode
import ./cards { Card }
import ./phrases
import ./site { PageId }
import ./site_map { SiteMap }

// A stack names this many of its pages, or one fewer and how many are left.
const max_examples = 4

// `notes` are the small lines below the title and the address. One more names the parent, if the
// card's position doesn't show it. The design's name is on a band below them all.
pub data Caption {
  title: Text,
  path: Text,
  notes: List<Text> = [],
  parent_path: Text? = none,
  design: Text? = none,
}

pub fn Caption.note_count(self) -> Int {
  @notes.size + if @parent_path is none { 0 } else { 1 }
}

pub fn Caption.fitted_notes(self, font: Font, width: Int) -> List<Text> {
  var lines = @notes.map(note => font.fit(note, width))
  if @parent_path is some(path) {
    lines.push("(under {font.fit_end(path, width - font.width("(under )"))})")
  }

  lines
}

pub fn card_caption(map: SiteMap, card: Card) -> Caption {
  first = card.pages[0]
  var caption = if card.is_stack() { stack_caption(map, card) } else { page_caption(map, first) }
  if card.pages.all(page => map.tree.is_footer_only(page)) {
    caption.notes.push("(via the footer)")
  }

  parent = map.deck.cards[card.parent else return caption]
  if not card.is_stack() and phrases.hides_parent(map, card, first) {
    caption.parent_path = map.site.path(map.tree.parent(first))
  } else if card.is_past_last_indent() {
    caption.parent_path = phrases.card_path(map, parent)
  }

  caption
}

pub fn page_caption(map: SiteMap, page: PageId) -> Caption {
  Caption { title: page_title(map, page), path: map.site.path(page), design: map.designs.get(page) }
}

fn stack_caption(map: SiteMap, stack: Card) -> Caption {
  shown = if stack.pages.size <= max_examples { stack.pages.size } else { max_examples - 1 }
  var notes = stack.pages[..shown].map(page => page_title(map, page))
  if shown < stack.pages.size {
    notes.push("and {(stack.pages.size - shown).with_commas()} more")
  }

  path = phrases.card_path(map, stack)
  name = path.cut('?').0.split('/').filter(step => not step.is_blank() and step != "*").last()
  is_numbered = stack.pages.all(page => map.site.pages[page].address.paged_list() is not none)
  title: Text = match name {
    _ if is_numbered => "Numbered pages"
    none => "Similar pages"
    some(folder) if folder.ends_with("s") => humanized(folder)
    some(folder) => "{humanized(folder)} pages"
  }

  Caption { title, path, notes, design: map.design_of(stack) }
}

// Returns the title from the list, or one made from the end of the address.
pub fn page_title(map: SiteMap, page: PageId) -> Text {
  (title, address) = (map.site.pages[page].title, map.site.pages[page].address)
  if not title.is_empty() { return title }
  if page == map.site.home { return "Home" }
  if not address.query.is_empty() { return address.query }

  name = address.segments.last() else return map.site.path(page)
  if name.to_u64() is not none and address.segments.size > 1 {
    return humanized(address.segments.last_items(2).join(" "))
  }

  humanized(name)
}

// Turns "our-story.html" into "Our story".
fn humanized(name: Str) -> Text {
  (stem, ending) = name.cut_last('.')
  words = (if ending is some("html" | "htm" | "php" | "aspx") { stem } else { name })
    .replace("-", " ")
    .replace("_", " ")
  initial = unicode.first_graphemes(words, 1)
  "{unicode.upper(initial)}{words[initial.size..]}"
}

// Returns a client's text as it will be drawn. A control character has no width, but XML would make
// it a U+FFFD, which has. A change of direction would mirror whatever follows it on the line.
pub fn legible(text: Str) -> Text {
  var shown = ""
  for c in text.chars {
    match c {
      '\u{202a}'..='\u{202e}' | '\u{2066}'..='\u{2069}' => {}
      '\u{0}'..='\u{1f}' | '\u{7f}'..='\u{9f}' | '\u{2028}' | '\u{2029}' | '\u{fffe}'
        | '\u{ffff}' => shown.push_char('\u{fffd}')
      else => shown.push_char(c)
    }
  }

  shown
}

pub data Font { size: Int, is_bold: Bool = false }

// An SVG file can't measure text, so this estimates from Arial's widths, erring on the wide side.
pub fn Font.width(self, text: Str) -> Int { @pixels(text_width(text)) }

fn Font.pixels(self, hundredths: Int) -> Int {
  (hundredths * @size * if @is_bold { 110 } else { 100 }).ceil_div(10_000)
}

fn text_width(text: Str) -> Int {
  var hundredths = 0
  for c in text.chars { hundredths += char_width(c) }
  hundredths
}

// In hundredths of the font's size.
fn char_width(c: Char) -> Int {
  match c {
    'i' | 'j' | 'l' | 'f' | 't' | 'I' | ' ' | '.' | ',' | ':' | '/' | '|' | '\'' => 28
    'r' | '-' | '(' | ')' => 34
    'm' | 'w' | 'M' | 'W' | '@' | '%' | '…' | '\u{fffd}' => 100
    'A'..='Z' | '&' => 74
    ' '..='~' => 57
    else => 70 * unicode.char_width(c)
  }
}

// Returns as much of the text's start as fits, with an ellipsis if that isn't all of it.
pub fn Font.fit(self, text: Str, width: Int) -> Text {
  shown = legible(text)
  if @width(shown) <= width { return shown }
  "{@fitting(unicode.graphemes(shown).list(), width).join("").trim_end()}…"
}

// The same for an address, whose end says the most.
pub fn Font.fit_end(self, text: Str, width: Int) -> Text {
  shown = legible(text)
  if @width(shown) <= width { return shown }
  "…{@fitting(unicode.graphemes(shown).list().reversed(), width).reversed().join("")}"
}

fn Font.fitting(self, letters: [Str], width: Int) -> List<Text> {
  var kept = List<Text>(), used = text_width("…")
  for letter in letters {
    used += text_width(letter)
    if @pixels(used) > width { break }
    kept.push(letter)
  }

  kept
}
