// The whole job, from the text of the book's sheets to the text of the files to write.
import ./bands
import ./exports
import ./families
import ./loops
import ./mechanics_list { mechanics_list }
import ./queries { queries }
import ./reading
import ./sheets { Sheet }
import ./stock
import ./substitutions { substitutions_in }

pub data Remodeled { files: Map<Text, Text>, summary: Text }

pub fn remodel(texts: Map<Sheet, Text>) -> Remodeled {
  book = reading.read_book(texts)
  year_bands = bands.bands_of(book)
  loops.refuse_loops(book, year_bands)
  catalog = families.catalog_of(book, year_bands)
  on_hand = stock.on_hand(book)
  substitutions = substitutions_in(book, year_bands, catalog)
  questions = queries(book, year_bands, catalog)

  var files = Map<Text, Text>()
  files["families.csv"] = exports.members(book, catalog)
  files["family_vehicles.csv"] = exports.vehicles(book, catalog)
  files["kit_contents.csv"] = exports.kit_contents(catalog)
  files["opening_stock.csv"] = exports.opening_stock(book, catalog, on_hand)
  files["mechanics_list.txt"] = mechanics_list(book, catalog, substitutions, on_hand)
  files["queries.txt"] = questions.map(question => "{question}\n").join("")

  summary = """
    Parts:          {book.parts.size}
    Families:       {catalog.families.size}
    Opening stock:  {on_hand.sum()}
    Queries:        {questions.size}
    """
  Remodeled { files, summary }
}
