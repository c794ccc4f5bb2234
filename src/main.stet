// The command: reads a list of pages and links, and writes the site's map.
import cli
import io
import system
import ./corrections
import ./crawl
import ./outline
import ./patterns { StackSize }
import ./picture
import ./site { Site }
import ./site_map { SiteMap }

type Format = svg | text

// Draws a site map from a list of a site's pages and the links on each.
data Options {
  file: cli.FileOrDash?,  // the list, or standard input if it's left out
  out: cli.FileOrDash?,  // where to save the map, if it isn't to be printed
  format: Format = :svg,  // a picture, or an outline that names every page
  home: Text?,  // the home page, if it isn't the one with the shortest address
  min_stack: StackSize = site_map.default_min_stack,  // the fewest pages that make a stack
  corrections: cli.File?,  // changes to the map, one on each line
}

Options is cli.Cli {
  file as "FILE",
  out as "-o --out",
  format as "--format",
  home as "--home ADDRESS",
  corrections as "--corrections FILE"
}

type OutputIsInput { input: Text }

fn read_input(from: Path, out: Path?, name: Str) -> List<u8> {
  if out is some(to) and io.is_same_file(from, to) { fail OutputIsInput { input: name } }
  io.reader(from).read_all()
}

// Fails if saving to `out` would replace the list, whether it's named or the shell has opened it.
fn read_list(list: Path?, out: Path?) -> List<u8> {
  if list is some(from) { return read_input(from, out, "list") }

  file = io.open_stdin() else return io.read_stdin()
  if out is some(to) and io.stat(to) is some(saved) and saved.is_same_file(file.stat()) {
    fail OutputIsInput { input: "list" }
  }

  file.read_all()
}

fn run(options: Options) {
  out = options.out?.path()
  input = read_list(options.file?.path(), out)
  changes = match options.corrections {
    some(file) => corrections.parse(read_input(file.path(), out, "corrections"))
    none => []
  }

  map = SiteMap.of(Site.of(crawl.parse(input), options.home), options.min_stack, changes)
  output = match options.format {
    :svg => picture.draw(map)
    :text => outline.write(map)
  }

  io.save_or_print(out, add => add(output))
}

fn report(exit_code: u8, message: Str) -> u8 {
  io.report(exit_code, "sitemap: {system.unquoted_line(message)}")
}

fn main() -> u8 {
  options = cli.read<Options>("sitemap") catch e { return cli.report(e) }
  run(options) catch e {
    return match e {
      crawl.InvalidList(problem) => report(1, problem.message())
      site.InvalidSite(problem) => report(1, problem.message())
      corrections.Refusal(problem) => report(1, problem.message())
      OutputIsInput(problem) => report(2, "--out would replace the {problem.input}")
      io.Error(problem) => report(2, "{problem}")
    }
  }

  0
}
