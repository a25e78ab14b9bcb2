// The command line: reads both exports and any translations, and prints what was asked for.
import cli
import io
import system
import ./audit
import ./catalog { Catalog }
import ./market { Market, OptionHeadings }
import ./matching
import ./sheet { BadExport }
import ./tables
import ./titles { read_long_titles }
import ./translations { read_translations }

// Reconciles a seller's product families with a marketplace's listing pages.
data Arguments {
  command: Command,
  csv: Bool,                     // print CSV
  color_column: Text?,           // the marketplace's heading for colors
  size_column: Text?,            // the marketplace's heading for sizes
  translations: List<cli.File>,  // what the marketplace's labels mean
  long_titles: Bool,             // find a family's name in a longer title
}

type Command =
  | check(seller: cli.File, marketplace: cli.File)    // report problems, and exit with 1 if any
  | matches(seller: cli.File, marketplace: cli.File)  // show the variant that each listing offers
  | options(seller: cli.File, marketplace: cli.File)  // show how colors and sizes were translated

Arguments is cli.Cli {
  command as "COMMAND"
  color_column as "--color-column NAME"
  size_column as "--size-column NAME"
  translations as "--translations FILE"
}

data Unreadable { message: Text }

fn read_export<T: Owned>(file: cli.File, parse: fn([u8]) -> T fails BadExport) -> T {
  bytes = io.read(file.path()) catch e { fail Unreadable { message: "{e.unquoted()}" } }
  parse(bytes) catch e {
    fail Unreadable { message: "{file.text()}:{e.line}: {e.message}" }
  }
}

data Output { text: Text, exit_code: u8 = 0 }

fn run(arguments: Arguments) -> Output {
  (seller, marketplace) = match arguments.command {
    :check(a, b) | :matches(a, b) | :options(a, b) => (a, b)
  }

  headings = OptionHeadings { color: arguments.color_column, size: arguments.size_column }
  catalog = read_export(seller, bytes => Catalog.read(bytes))
  var market = read_export(marketplace, bytes => Market.read(bytes, headings))
  if arguments.long_titles { read_long_titles(edit market, catalog) }
  rows = arguments.translations.flat_map(file => read_export(file, read_translations))
  reconciled = matching.reconcile(catalog, market, rows)

  match arguments.command {
    :check(..) => {
      found = audit.audit(catalog, market, reconciled)
      text = if arguments.csv {
        found.table().csv()
      } else {
        found.text() + audit.summary(reconciled, found)
      }

      Output { text, exit_code: if found.size() == 0 { 0 } else { 1 } }
    }
    :matches(..) => table_output(tables.of_matches(catalog, market, reconciled), arguments.csv)
    :options(..) => table_output(tables.of_options(catalog, market, reconciled), arguments.csv)
  }
}

fn table_output(rows: tables.Table, as_csv: Bool) -> Output {
  Output { text: if as_csv { rows.csv() } else { rows.aligned() } }
}

fn main() -> u8 {
  arguments = cli.read<Arguments>("variants") catch e { return cli.report(e) }
  output = run(arguments) catch e {
    return io.report(2, "variants: {system.unquoted_line(e.message)}")
  }

  io.with_stdout(add => add(output.text)) catch e {
    return io.report(3, "variants: the output is incomplete: {e}")
  }

  output.exit_code
}
