// A run that goes on from an earlier one: it keeps that run's codes where it can.
import ./codes { Code, Codes }
import ./earlier { Export, read_earlier }
import ./exports
import ./keeping
import ./remodel { Remodeled }

pub type Revision { remodeled: Remodeled, codes: Codes, retired: Set<Code> }

pub fn revise(take remodeled: Remodeled, earlier_texts: Map<Export, Text>) -> Revision {
  before = read_earlier(earlier_texts)
  codes = keeping.codes_since(before, remodeled.book, remodeled.catalog, remodeled.on_hand)
  retired = keeping.retired_codes(before, codes)
  Revision { remodeled, codes, retired }
}

pub fn Revision.files(self) -> Map<Text, Text> {
  var files = @remodeled.files_with(@codes)
  files["retired.csv"] = exports.retired(@retired)
  files
}

pub fn Revision.summary(self) -> Text { @remodeled.summary() }
