// Reads the freelancer's corrections to a map, without looking for any page.

pub type Action = skip | leaf | move(under: Text) | design(name: Text)

pub data Correction { line: Int, pattern: Text, action: Action }

// Why a file of corrections can't be obeyed in full.
pub data Refusal { line: Int, reason: Reason }

pub type Reason =
  | not_utf8
  | lone_cr
  | unknown_form
  | skips_no_page
  | skips_home
  | makes_no_leaf
  | makes_home_a_leaf
  | moves_no_page
  | cuts_off(page: Text)
  | needs_footer(page: Text)
  | designs_no_page

pub fn Refusal.message(self) -> Text {
  reason: Text = match @reason {
    :not_utf8 => "it isn't UTF-8 text"
    :lone_cr => "a CR isn't followed by an LF, so save the file with lines that end in LF or CRLF"
    :unknown_form =>
      "expected skip PATTERN, leaf PATTERN, move PATTERN under PATTERN or design PATTERN NAME"
    :skips_no_page => "it takes no page, since none matches that isn't already skipped"
    :skips_home => "the home page can't be skipped"
    :makes_no_leaf => "it takes no page, since none matches that isn't skipped or already a leaf"
    :makes_home_a_leaf => "the home page can't be a leaf"
    :moves_no_page => "it takes no page, since none that's free to move matches the first pattern and is linked from a page on the map that matches the second and isn't a leaf"
    :cuts_off(page) => "it would cut {page} off from the home page"
    :needs_footer(page) =>
      "it would hang {page} from a footer link, though that page has another way in"
    :designs_no_page =>
      "it takes no page, since none matches that isn't skipped or given a design above"
  }

  "corrections, line {@line}: {reason}"
}

pub fn parse(input: [u8]) -> List<Correction> {
  var corrections = List<Correction>()
  text = input.utf8() else fail Refusal { line: first_bad_line(input), reason: :not_utf8 }
  for index, written in text.lines() {
    line = index + 1
    if written.has('\r') { fail Refusal { line, reason: :lone_cr } }
    if written.is_blank() or written.trim_start().starts_with("#") { continue }
    (pattern, action) = parse_line(written) else fail Refusal { line, reason: :unknown_form }
    corrections.push(Correction { line, pattern, action })
  }

  corrections
}

fn first_bad_line(input: [u8]) -> Int {
  1 + (input.split('\n').list().find_where(line => line.utf8() is none) else panic("one is bad"))
}

fn parse_line(line: Str) -> (Text, Action)? {
  match line.words().list() {
    ["skip", pattern] => (pattern, :skip)
    ["leaf", pattern] => (pattern, :leaf)
    ["move", pattern, "under", parents] => (pattern, :move(under: parents))
    ["design", pattern, _, ..] => (pattern, :design(name: after_word(after_word(line))))
    else => none
  }
}

fn after_word(text: Str) -> Str { text.trim().trim_prefix(text.words().first() else "").trim() }
