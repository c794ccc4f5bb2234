// The command: reads a list of pages and links, and writes the site's map.
import cli
import io
import system
import ./listing
import ./outline
import ./patterns { StackSize }
import ./site { Site }
import ./site_map { SiteMap }

// Works out a site's hierarchy from a list of its pages and the links on each.
data Options {
  file: cli.FileOrDash?,  // the list, or standard input if it's left out
  home: Text?,  // the home page, if it isn't the one with the shortest address
  min_stack: StackSize = site_map.default_min_stack,  // the fewest pages that make a stack
}

Options is cli.Cli { file as "FILE", home as "--home ADDRESS" }

fn run(options: Options) {
  input = io.reader_or_stdin(options.file?.path()).read_all()
  site = Site.of(listing.parse(input), options.home)
  io.write_stdout(outline.write(SiteMap.of(site, options.min_stack)))
}

fn report(exit_code: u8, message: Str) -> u8 {
  io.report(exit_code, "sitemap: {system.unquoted_line(message)}")
}

fn main() -> u8 {
  options = cli.read<Options>("sitemap") catch e { return cli.report(e) }
  run(options) catch e {
    return match e {
      listing.InvalidList(problem) => report(1, problem.message())
      site.InvalidSite(problem) => report(1, problem.message())
      io.Error(problem) => report(2, "{problem}")
    }
  }

  0
}
