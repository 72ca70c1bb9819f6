// template-preview [--all] [--trust MODULE]... --wiki URL TEMPLATE FILE
import cli
import io
import settings
import system
import ./report
import ./survey
import ./wiki

// Shows what would change on a MediaWiki site if TEMPLATE had the wording in FILE.
data Options {
  wiki: cli.Setting,     // the address of the wiki's api.php
  template: Text,        // its name, with or without "Template:"
  file: cli.FileOrDash,  // the proposed wording, or - for standard input
  all: Bool,             // list every page and value, and cut no text short
  trust: List<Text>,     // take it that this Lua module never calls the template
}

Options is cli.Cli {
  wiki as "--wiki URL", template as "TEMPLATE", file as "FILE", trust as "--trust MODULE"
}

// Nothing is sent to the wiki except as a query.
claim never uses network except [wiki.Api.query]

const complete = 0
const incomplete = 1
const no_report = 2

fn stop(message: Str) -> u8 {
  io.report(no_report, "template-preview: {system.unquoted_line(message)}")
}

fn main() -> u8 {
  options = cli.read<Options>("template-preview") catch e { return cli.report(e) }
  url = settings.parse_url(options.wiki.setting())
    else return stop("--wiki must be an http or https address")
  bytes = io.reader_or_stdin(options.file.path()).read_all() catch e { return stop(e.unquoted()) }
  wording = bytes.utf8() else return stop("the proposed wording isn't UTF-8")
  found = survey.run(wiki.connect(url), options.template, wording, options.trust) catch e {
    return stop(e.message)
  }

  io.write_stdout(report.text(found, if options.all { :full } else { :brief })) catch e {
    return stop("the report was lost: {e.unquoted()}")
  }

  is_complete = found.ledger.totals().unchecked == 0 and found.list_failures.is_empty()
  if is_complete { complete } else { incomplete }
}
