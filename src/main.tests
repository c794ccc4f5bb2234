// These tests run the real main on a simulated machine.
import server/scenarios { CommandResult, run_command }

fn with_tool(scene: fn()) {
  scenarios.run(main, autostart: false, files: [("pages.txt", "/\n  /a\n/a\n")], scene)
}

fn refusal(exit_code: u8, message: Str) -> CommandResult {
  CommandResult { exit_code, stderr: "sitemap: {message}\n" }
}

test "the list comes from a file or standard input" with scenarios {
  with_tool(() => {
    expect run_command("pages.txt") == CommandResult { stdout: "/\n/a\n" }
    expect run_command("", input: "/\n  /a\n/a\n") == run_command("pages.txt")
  })
}

test "a mistake is reported, and nothing is printed" with scenarios {
  with_tool(() => {
    expect run_command("x") == refusal(2, "\"x\": no such file or folder")
    expect run_command("", input: "") == refusal(1, "the list has no pages")
    expect run_command("", input: " /a")
      == refusal(1, "line 1: an indented link needs a page above it")
    expect run_command("pages.txt --home /b") == refusal(1, "the home page /b isn't in the list")
  })
}
