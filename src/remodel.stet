// The whole job, from the text of the book's sheets to the text of the files to write.
import ./bands
import ./book { Book }
import ./clashes
import ./codes { Codes, plain_codes }
import ./exports
import ./families { Catalog }
import ./harms
import ./loops
import ./mechanics_list { mechanics_list }
import ./queries { queries }
import ./reading
import ./sheets { Sheet }
import ./stock
import ./substitutions { Offer, Substitutions, is_listed, substitutions_in }

// The answers that `remodel`'s claims are about. Laying them out as text is only tested.
pub type Remodeled {
  pub readonly book: Book,
  pub readonly catalog: Catalog,
  pub readonly on_hand: List<i128>,
  offers: Substitutions,
  questions: List<Text>,
}

pub fn remodel(texts: Map<Sheet, Text>) -> Remodeled {
  spec given = result.book
  spec made = result.catalog.families

  // The rest of the claims are about the book that was read.
  claim if succeeds {
    reading.read_book(texts) returns read and identical(read, given)
  }

  // A "same as" row never cancels a "replaces" row, except as a narrower exception to it.
  claim if succeeds { clashes.has_no_clashes(given) }

  // Parts share a family only when each can replace every other on all the family's vehicles.
  claim if succeeds {
    every family in made { families.swaps_on_all_vehicles(given, family) }
  }

  // A part that fits nothing is in a family alone.
  claim if succeeds {
    every family in made { families.is_alone_if_unfitted(family) }
  }

  // No part gains a model year that its records don't support, or loses one that they do.
  claim if succeeds {
    every family in made { families.has_supported_vehicles(given, family) }
  }

  // Each part is listed once, with just the count from its own stock rows.
  claim if succeeds {
    families.lists_each_part_once(given, made) and stock.are_counts_of(given, result.on_hand)
  }

  // Adding up every family's stock gives the total of the stock sheet.
  claim if succeeds {
    made.sum(family => stock.total_of(family.parts, result.on_hand))
      == given.stock.sum(row => row.count)
  }

  // A family has only loose parts, or only kits that each hold just the family's contents.
  claim if succeeds {
    families.lists_true_contents(given, made)
      and every family in made { families.is_one_kind(given, family.parts) }
  }

  // One family is offered for another on just the model years where a chain allows it.
  claim if succeeds {
    substitutions.lists_just_the_supported(given, made, result.offers)
  }

  // An offer is only marked "either way" where a chain leads back too.
  claim if succeeds { substitutions.either_way_is_true(given, made, result.offers) }

  // No family or offer turns a one-way row around, goes against a "does not fit" row, gives a loose
  // part for a kit, or has a kit borrow a model year that a part inside it leaves out.
  claim if succeeds {
    every family in made { harms.is_safe_family(given, family) }
  }

  claim if succeeds {
    every offer: Offer {
      if is_listed(result.offers, offer) { harms.is_safe_offer(given, made, offer) }
    }
  }

  book = reading.read_book(texts)
  year_bands = bands.bands_of(book)
  loops.refuse_loops(book, year_bands)
  catalog = families.catalog_of(book, year_bands)
  on_hand = stock.on_hand(book)
  offers = substitutions_in(book, year_bands, catalog)
  questions = queries(book, year_bands, catalog)
  proof stock.families_have_it_all(book, catalog.families, on_hand)
  proof harms.all_is_safe(book, catalog.families, offers)
  Remodeled { book, catalog, on_hand, offers, questions }
}

pub fn Remodeled.files(self) -> Map<Text, Text> { @files_with(plain_codes(@catalog)) }

pub fn Remodeled.files_with(self, codes: Codes) -> Map<Text, Text> {
  var files = exports.files(@book, @catalog, codes, @on_hand)
  files["mechanics_list.txt"] = mechanics_list(@book, @catalog, codes, @offers, @on_hand)
  files["queries.txt"] = @questions.map(question => "{question}\n").join("")
  files
}

pub fn Remodeled.summary(self) -> Text {
  """
    Parts:          {@book.parts.size}
    Families:       {@catalog.families.size}
    Opening stock:  {@on_hand.sum()}
    Queries:        {@questions.size}
    """
}
