// A run that goes on from an earlier one: it keeps that run's codes where it can, and says what
// has changed.
import ./changes { Changes, are_the_differences, changes_between }
import ./codes { Code, Codes }
import ./earlier { read_earlier }
import ./exports { Export }
import ./inventory { inventory_of }
import ./keeping
import ./remodel { Remodeled }

pub type Revision { remodeled: Remodeled, codes: Codes, retired: Set<Code>, changes: Changes }

pub fn revise(take remodeled: Remodeled, earlier_texts: Map<Export, Text>) -> Revision {
  spec book = result.remodeled.book
  spec made = result.remodeled.catalog.families
  spec given = result.codes.items

  // The families, and their vehicles, stock and substitutes, are those of a plain run.
  claim if succeeds { identical(result.remodeled, old remodeled) }

  // No two families share a code, and none has one that's retired.
  claim if succeeds { keeping.are_distinct(given) }
  claim if succeeds {
    every code in given { not result.retired.has(code) }
  }

  // An earlier code only goes to a family of its kind with a part that last bore it. Any other code
  // is higher than all the earlier ones, and is only given to a family that has none left to keep.
  claim if succeeds {
    read_earlier(earlier_texts) returns before
      and keeping.are_kept_or_new(before, book, made, given)
      and keeping.waste_none(before, book, made, given)
  }

  // The retired codes are the earlier run's, and those of its live codes that no family takes.
  claim if succeeds {
    read_earlier(earlier_texts) returns before and every code: Code {
      result.retired.has(code)
        == (before.retired.has(code) or (before.families.has(code) and not given.has(code)))
    }
  }

  // The changes give every difference between the two runs, and nothing untrue.
  claim if succeeds {
    after = inventory_of(result.remodeled, result.codes, result.retired)
    read_earlier(earlier_texts) returns before
      and are_the_differences(before, after, result.changes)
  }

  before = read_earlier(earlier_texts)
  codes = keeping.codes_since(before, remodeled.book, remodeled.catalog, remodeled.on_hand)
  after = inventory_of(remodeled, codes, keeping.retired_codes(before, codes))
  changes = changes_between(before, after)
  Revision { remodeled, codes, retired: after.retired, changes }
}

pub fn Revision.files(self) -> Map<Text, Text> {
  var files = @remodeled.files_with(@codes)
  files[Export.retired.file_name()] = exports.retired(@retired)
  files["changes.txt"] = @changes.lines().map(line => "{line}\n").join("")
  files
}

pub fn Revision.summary(self) -> Text {
  lines = @changes.lines()
  ([@remodeled.summary(), "Changes:        {lines.size}"] + lines).join("\n")
}
