// partsbook BOOK OUT [--since EARLIER]
//
// Reads the sheets in the folder BOOK, and saves what they're remodeled into as the new folder OUT.
// Given an earlier run's results, it keeps their codes and says what has changed.
import cli
import file_details
import file_trees
import io
import system
import ./exports { Export }
import ./remodel
import ./revision
import ./sheets { Refusal, Sheet }

// Remodels a parts book into interchangeable stock families.
data Options {
  // the folder with vehicles.csv, parts.csv, fits.csv, replacements.csv, kits.csv and stock.csv
  book: cli.File,
  out: cli.File,     // a new or empty folder for the results
  since: cli.File?,  // an earlier run's results, whose family codes are to be kept
}

Options is cli.Cli { book as "BOOK", out as "OUT", since as "--since EARLIER" }

// Files are written in one way, at most once, and are those of a book that wasn't refused.
claim never uses files except [files.read, save_files]

claim before save_files(_, files) {
  not save_files called and any remodel.remodel(_) returned remodeled {
    if revision.revise called {
      any revision.revise(given, _) returned revised {
        identical(given, remodeled) and identical(files, revised.files())
      }
    } else {
      identical(files, remodeled.files())
    }
  }
}

// Every sheet has to be there. A misnamed kits.csv would otherwise turn kits into loose parts.
fn load_sheets(folder: Path) -> Map<Sheet, Text> {
  var texts = Map<Sheet, Text>()
  for sheet in Sheet.all { texts[sheet] = io.read_text("{folder}/{sheet.file_name()}") }
  texts
}

// Only retired.csv may be missing. A broken link in its place isn't, or a code could be used again.
fn load_earlier(folder: Path) -> Map<Export, Text> {
  var texts = Map<Export, Text>()
  for file in Export.all {
    path: Path = "{folder}/{file.file_name()}"
    if file == :retired and file_details.metadata(path, follow: false) is none { continue }
    texts[file] = io.read_text(path)
  }

  texts
}

// The folder appears whole or not at all, so files from two runs can't be imported together.
fn save_files(folder: Path, files: Map<Text, Text>) {
  options = system.TreeOptions {
    max_total_bytes: Size.largest(),
    mode: 0o666,
    allow_empty_target: true,
  }

  file_trees.save_tree_with(folder, options, (edit tree) => {
    for name, text in files { tree.add_file(name, add => add(text)) }
  })
}

fn report_refusal(refusal: Refusal, reason: LogLine) -> u8 {
  for mistake in refusal.mistakes { io.print_error(mistake) }
  io.report(1, "partsbook: {reason}, so nothing was written")
}

fn main() -> u8 {
  // A refusal or a failed save is never reported as a success.
  claim if remodel.remodel failed _ { result == 1 }
  claim if revision.revise failed _ { result == 1 }
  claim if save_files failed _ { result == 3 }

  options = cli.read<Options>("partsbook") catch e { return cli.report(e) }
  texts = load_sheets(options.book.path()) catch e { return io.report(2, "partsbook: {e}") }
  earlier_texts = options.since.map(folder => load_earlier(folder.path())) catch e {
    return io.report(2, "partsbook: {e}")
  }

  remodeled = remodel.remodel(texts) catch e { return report_refusal(e, "the book has mistakes") }
  (files, summary) = if earlier_texts is some(results) {
    revised = revision.revise(remodeled, results) catch e {
      return report_refusal(e, "the earlier results have mistakes")
    }

    (revised.files(), revised.summary())
  } else {
    (remodeled.files(), remodeled.summary())
  }

  save_files(options.out.path(), files) catch e {
    return io.report(3, "partsbook: couldn't save the results: {e}")
  }

  Console.print(summary)
  0
}
