// These tests run the real main on a simulated machine.
import server/scenarios { CommandResult, run_command }

const bakery = """
  / Bakery
    / /breads /about /about/story /privacy /terms
  /breads
    / /breads /about /breads/rye /breads/spelt /breads/white /privacy /terms
  /breads/rye
    / /breads /about /privacy /terms
  /breads/spelt
    / /breads /about /privacy /terms
  /breads/white
    / /breads /about /privacy /terms
  /about
    / /breads /about /about/story /jobs /terms /privacy /terms
  /about/story Our story
    / /breads /about /privacy /terms
  /privacy
    / /breads /about /privacy /terms
  /terms
    / /breads /about /privacy /terms
  /sale-2019
    / /breads /about /privacy /terms
  """

const bakery_outline = """
  10 pages = 6 cards + 3 in 1 stack + 1 orphan

  /  Bakery
    /breads
      /breads/*  [stack of 3]
      | /breads/rye
      | /breads/spelt
      | /breads/white
    /about
      /about/story  Our story
      /terms
    /privacy  [footer only]

  Orphans:
    /sale-2019

  Repeated navigation:
    Main menu, on 10 pages: / /breads /about
    Footer, on 10 pages: /privacy /terms

  Linked to, but not in the list:
    /jobs

  """

fn with_tool(scene: fn()) {
  scenarios.run(main, autostart: false, files: [("pages.txt", bakery)], scene)
}

fn refusal(exit_code: u8, message: Str) -> CommandResult {
  CommandResult { exit_code, stderr: "sitemap: {message}\n" }
}

test "the list comes from a file or standard input" with scenarios {
  with_tool(() => {
    expect run_command("pages.txt") == CommandResult { stdout: bakery_outline }
    expect run_command("", input: bakery) == run_command("pages.txt")
  })
}

test "a mistake is reported, and nothing is printed" with scenarios {
  with_tool(() => {
    expect run_command("x") == refusal(2, "\"x\": no such file or folder")
    expect run_command("", input: "") == refusal(1, "the list has no pages")
    expect run_command("", input: " /a")
      == refusal(1, "line 1: an indented link needs a page above it")
    expect run_command("pages.txt --home /b") == refusal(1, "the home page /b isn't in the list")
  })
}

test "--min-stack sets the size of the smallest stack" with scenarios {
  with_tool(() => {
    expect run_command("pages.txt --min-stack 4").stdout.starts_with("10 pages = 9 cards + 0 in")
    expect run_command("pages.txt --min-stack 1").exit_code == 2
  })
}
