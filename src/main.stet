// partsbook BOOK OUT
//
// Reads the sheets in the folder BOOK, and saves what they're remodeled into as the new folder OUT.
import cli
import file_trees
import io
import system
import ./remodel
import ./sheets { Sheet }

// Remodels a parts book into interchangeable stock families.
data Options {
  // the folder with vehicles.csv, parts.csv, fits.csv, replacements.csv, kits.csv and stock.csv
  book: cli.File,
  out: cli.File,  // a new or empty folder for the results
}

Options is cli.Cli { book as "BOOK", out as "OUT" }

// Files are written in one way, at most once, and are those of a book that wasn't refused.
claim never uses files except [files.read, save_files]

claim before save_files(_, files) {
  not save_files called
    and any remodel.remodel(_) returned remodeled { identical(files, remodeled.files()) }
}

// Every sheet has to be there. A misnamed kits.csv would otherwise turn kits into loose parts.
fn load_sheets(folder: Path) -> Map<Sheet, Text> {
  var texts = Map<Sheet, Text>()
  for sheet in Sheet.all { texts[sheet] = io.read_text("{folder}/{sheet.file_name()}") }
  texts
}

// The folder appears whole or not at all, so files from two runs can't be imported together.
fn save_files(folder: Path, files: Map<Text, Text>) {
  options = system.TreeOptions {
    max_total_bytes: Size.largest(),
    mode: 0o666,
    allow_empty_target: true,
  }

  file_trees.save_tree_with(folder, options, (edit tree) => {
    for name, text in files { tree.add_file(name, add => add(text)) }
  })
}

fn main() -> u8 {
  // A refusal or a failed save is never reported as a success.
  claim if remodel.remodel failed _ { result == 1 }
  claim if save_files failed _ { result == 3 }

  options = cli.read<Options>("partsbook") catch e { return cli.report(e) }
  texts = load_sheets(options.book.path()) catch e { return io.report(2, "partsbook: {e}") }
  remodeled = remodel.remodel(texts) catch refusal {
    for mistake in refusal.mistakes { io.print_error(mistake) }
    return io.report(1, "partsbook: the book has mistakes, so nothing was written")
  }

  save_files(options.out.path(), remodeled.files()) catch e {
    return io.report(3, "partsbook: couldn't save the results: {e}")
  }

  Console.print(remodeled.summary())
  0
}
