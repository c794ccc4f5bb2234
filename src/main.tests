// Runs the real main on a simulated machine, to test its options and files. The tests in command/
// use these helpers to check whole maps, with a file for each subject.
import server/scenarios { CommandResult, read_file, run_command, write_file }

const bakery = """
  / Bakery
    / /breads /about /about/story /privacy /terms
  /breads
    / /breads /about /breads/rye /breads/spelt /breads/white /privacy /terms
  /breads/rye
    / /breads /about /privacy /terms
  /breads/spelt
    / /breads /about /privacy /terms
  /breads/white
    / /breads /about /privacy /terms
  /about
    / /breads /about /about/story /jobs /terms /privacy /terms
  /about/story Our story
    / /breads /about /privacy /terms
  /privacy
    / /breads /about /privacy /terms
  /terms
    / /breads /about /privacy /terms
  /sale-2019
    / /breads /about /privacy /terms
  """

const bakery_outline = """
  10 pages = 6 cards + 3 in 1 stack + 1 orphan

  /  Bakery
    /breads
      /breads/*  [stack of 3]
      | /breads/rye
      | /breads/spelt
      | /breads/white
    /about
      /about/story  Our story
      /terms
    /privacy  [footer only]

  Orphans:
    /sale-2019

  Repeated navigation:
    Main menu, on 10 pages: / /breads /about
    Footer, on 10 pages: /privacy /terms

  Linked to, but not in the list:
    /jobs

  """

pub fn with_tool(scene: fn()) {
  scenarios.run(main, autostart: false, files: [("pages.txt", bakery)], scene)
}

pub fn refusal(exit_code: u8, message: Str) -> CommandResult {
  CommandResult { exit_code, stderr: "sitemap: {message}\n" }
}

pub fn expect_outline(list: Str, stdout: Str) {
  with_tool(() => {
    expect run_command("--format text", input: list) == CommandResult { stdout }
  })
}

pub fn expect_corrected(list: Str, fixes: Str, expected: CommandResult) {
  with_tool(() => {
    write_file("fixes.txt", fixes)
    expect run_command("--format text --corrections fixes.txt", input: list) == expected
  })
}

test "the list comes from a file or standard input" with scenarios {
  with_tool(() => {
    expect run_command("pages.txt --format text") == CommandResult { stdout: bakery_outline }
    expect run_command("", input: bakery) == run_command("pages.txt")
  })
}

test "a mistake is reported, and nothing is printed" with scenarios {
  with_tool(() => {
    expect run_command("x") == refusal(2, "\"x\": no such file or folder")
    expect run_command("", input: "") == refusal(1, "the list has no pages")
    expect run_command("", input: " /a")
      == refusal(1, "line 1: an indented link needs a page above it")
    expect run_command("pages.txt --home /b") == refusal(1, "the home page /b isn't in the list")
  })
}

test "--min-stack sets the size of the smallest stack" with scenarios {
  with_tool(() => {
    expect run_command("pages.txt --min-stack 4").stdout.contains("10 pages = 9 cards + 0 in")
    expect run_command("pages.txt --min-stack 1").exit_code == 2
  })
}

test "the picture is printed or saved, but never over the list" with scenarios {
  with_tool(() => {
    printed = run_command("pages.txt").stdout
    expect printed.starts_with("<svg ") and printed.ends_with("</svg>\n")
    expect run_command("pages.txt -o map.svg") == CommandResult {}
    expect read_file("map.svg") == printed

    expect run_command("pages.txt -o ./pages.txt") == refusal(2, "--out would replace the list")
    expect run_command("-o map.svg", input: "oops").exit_code == 1
    expect read_file("pages.txt") == bakery and read_file("map.svg") == printed
  })
}

test "a file with no corrections changes nothing" with scenarios {
  expect_corrected(bakery, each("", "# None yet\n\n"), CommandResult { stdout: bakery_outline })
}

test "the corrections have to be readable, and are never saved over" with scenarios {
  with_tool(() => {
    expect run_command("pages.txt --corrections x") == refusal(2, "\"x\": no such file or folder")
    write_file("fixes.txt", "skip /x")
    expect run_command("pages.txt --corrections fixes.txt -o ./fixes.txt")
      == refusal(2, "--out would replace the corrections")
    expect run_command("pages.txt --corrections fixes.txt -o map.svg").exit_code == 1
    expect read_file("fixes.txt") == "skip /x" and read_file("map.svg") is none
  })
}

const pottery: [u8] = embed "../examples/pottery.txt"
const pottery_corrections: [u8] = embed "../examples/pottery-corrections.txt"

test "the pottery example adds up as README.md says" with scenarios {
  scenarios.run(main, autostart: false, () => {
    write_file("pottery.txt", pottery)
    expect run_command("pottery.txt").stdout
      .contains("60 pages = 20 cards + 37 in 6 stacks + 3 orphans")

    write_file("fixes.txt", pottery_corrections)
    corrected = run_command("pottery.txt --corrections fixes.txt").stdout
    expect corrected.contains(">60 pages = 16 cards + 39 in 6 stacks + 2 orphans + 3 skipped<")
    expect corrected.contains(">22 designs = 4 named + 18 unnamed<")
  })
}

const readme: [u8] = embed "../README.md"

// Returns the indented block of README.md that comes after `intro`.
fn block_after(intro: Str) -> Text {
  rest = readme.utf8_lossy().cut_text("{intro}\n\n").1 else panic("README.md says {intro}")
  lines = rest.lines()
  end = lines.find_where(line => not line.is_empty() and not line.starts_with("    "))
    else panic("more text follows")
  lines[..end].map(line => line.trim_prefix("    ")).join("\n")
}

test "README.md's small list gives the outline that it shows" with scenarios {
  expect_outline(block_after("in page order."), block_after("prints its outline:"))
}
