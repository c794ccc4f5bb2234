// The command's maps and messages with skips.
import server/scenarios { CommandResult }
import ../main { expect_corrected, refusal }

const forum = """
  / Home
    /forum /about /terms /privacy
  /forum Forum
    /forum /about /forum/one /forum/two /rules /privacy /terms /privacy
  /forum/one
    /forum /about /members /terms /privacy
  /forum/two
    /forum /about /terms /privacy
  /members Members
    /forum /about /terms /privacy
  /about
    /forum /about /about/team /terms /privacy
  /about/team
    /forum /about /rules /terms /privacy
  /rules
    /forum /about /terms /privacy
  /terms
    /forum /about /terms /privacy
  /privacy
    /forum /about /terms /privacy
  /forum/old
  /thanks
  """

test "a skip takes out what it matches, and what only that leads to" with scenarios {
  stdout = """
    12 pages = 6 cards + 0 in 0 stacks + 1 orphan + 5 skipped

    /  Home
      /about
        /about/team
          /rules
      /terms  [footer only]
      /privacy  [footer only]

    Orphans:
      /thanks

    Skipped:
      /forum  Forum
      /forum/one
      /forum/two
      /members  Members  [only through skipped pages]
      /forum/old

    Repeated navigation:
      Main menu, on 10 pages: /forum /about
      Footer, on 10 pages: /terms /privacy

    """
  expect_corrected(forum, "skip /forum\nskip /forum/*\n", CommandResult { stdout })
}

test "the home page can't be skipped" with scenarios {
  expect_corrected(
    forum,
    "skip /thanks\nskip /*\n",
    refusal(1, "corrections, line 2: the home page can't be skipped"),
  )
}
