// A run that goes on from an earlier one: it keeps that run's codes where it can, and says what
// has changed.
import ./changes { Changes, changes_between }
import ./codes { Code, Codes }
import ./earlier { Export, read_earlier }
import ./exports
import ./inventory { inventory_of }
import ./keeping
import ./remodel { Remodeled }

pub type Revision { remodeled: Remodeled, codes: Codes, retired: Set<Code>, changes: Changes }

pub fn revise(take remodeled: Remodeled, earlier_texts: Map<Export, Text>) -> Revision {
  before = read_earlier(earlier_texts)
  codes = keeping.codes_since(before, remodeled.book, remodeled.catalog, remodeled.on_hand)
  after = inventory_of(remodeled, codes, keeping.retired_codes(before, codes))
  changes = changes_between(before, after)
  Revision { remodeled, codes, retired: after.retired, changes }
}

pub fn Revision.files(self) -> Map<Text, Text> {
  var files = @remodeled.files_with(@codes)
  files["retired.csv"] = exports.retired(@retired)
  files["changes.txt"] = @changes.lines().map(line => "{line}\n").join("")
  files
}

pub fn Revision.summary(self) -> Text {
  lines = @changes.lines()
  ([@remodeled.summary(), "Changes:        {lines.size}"] + lines).join("\n")
}
