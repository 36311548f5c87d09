// These tests run the real main on a simulated machine.
import server/scenarios {
  CommandResult, check_all_or_nothing, check_concurrent, read_file, remove_file, run_command,
  write_file,
}
import ./samples { Sample }

fn write_book(sample: Sample) {
  for sheet, text in sample.texts() { write_file("book/{sheet.file_name()}", text) }
}

fn with_book(scene: fn()) {
  sample = Sample {
    parts: ["K,Pump kit", "A,\"Pump, genuine\"", "B,Pump copy", "C,Later pump"],
    fits: ["A,fits,Hiace,,", "K,fits,Hiace,2008,", "C,does not fit,Hiace,2010,2010"],
    replacements: ["B,same as,A,,,", "C,replaces,A,,,"],
    kits: ["K,B,2"],
    stock: ["A,1", "B,4", "K,3", "A,1"],
  }

  scenarios.run(main, autostart: false, files: [("book/notes.txt", "")], () => {
    write_book(sample)
    scene()
  })
}

fn lines_of(path: Str) -> List<Text> {
  text = read_file(path) else panic("the file should have been written")
  text.lines().map(line => "{line}")
}

test "a book becomes families, their vehicles, kit contents and opening stock" with scenarios {
  with_book(() => {
    stdout = "Parts:          4\nFamilies:       3\nOpening stock:  9\nQueries:        0\n"
    expect run_command("book out") == CommandResult { stdout }
    expect lines_of("out/families.csv") == [
      "family,kind,part,description",
      "F0001,loose,A,\"Pump, genuine\"",
      "F0001,loose,B,Pump copy",
      "F0002,loose,C,Later pump",
      "F0003,kit,K,Pump kit",
    ]
    expect lines_of("out/family_vehicles.csv") == [
      "family,vehicle,from,to",
      "F0001,Hiace,2005,2015",
      "F0002,Hiace,2005,2009",
      "F0002,Hiace,2011,2015",
      "F0003,Hiace,2008,2015",
    ]
    expect lines_of("out/kit_contents.csv")
      == ["kit_family,content_family,quantity", "F0003,F0001,2"]
    expect lines_of("out/opening_stock.csv")
      == ["family,part,count", "F0001,A,2", "F0001,B,4", "F0002,C,0", "F0003,K,3"]
  })
}

test "a book with mistakes exits with 1, and writes nothing" with scenarios {
  with_book(() => {
    write_file("book/stock.csv", "part,count\nZ,1\n")
    stderr = "stock.csv:2: part 'Z' isn't in parts.csv\n"
      + "partsbook: the book has mistakes, so nothing was written\n"
    expect run_command("book out") == CommandResult { exit_code: 1, stderr }
    expect read_file("out/families.csv") is none
  })
}

test "an unclear number, or a kit inside itself, exits with 1 and writes nothing" with scenarios {
  (sample, mistake) = each(
    (
      Sample {
        parts: ["AB-12,", "AB1-2,"],
        fits: ["AB-12,fits,Hiace,,", "AB1-2,fits,Hiace,,"],
        stock: ["ab-12,3", "AB12,4"],
      },
      "stock.csv:3: part 'AB12' could be AB-12 or AB1-2, so type it as parts.csv does",
    ),
    (
      Sample { parts: ["BAG,", "BOX,"], kits: ["BOX,BAG,2", "BAG,BOX,1"] },
      "kits.csv:3: a kit can't be inside itself: BAG holds BOX holds BAG",
    ),
  )

  with_book(() => {
    write_book(sample)
    stderr = "{mistake}\npartsbook: the book has mistakes, so nothing was written\n"
    expect run_command("book out") == CommandResult { exit_code: 1, stderr }
    expect read_file("out/families.csv") is none
  })
}

test "a book with queries is accepted, and they're saved" with scenarios {
  with_book(() => {
    write_book(Sample {
      parts: ["OLD,", "NEW,"],
      fits: ["OLD,fits,Hiace,,"],
      replacements: ["NEW,replaces,OLD,Caravan,2010,"],
      stock: ["OLD,3", "NEW,4"],
    })

    stdout = "Parts:          2\nFamilies:       2\nOpening stock:  7\nQueries:        2\n"
    expect run_command("book out") == CommandResult { stdout }
    expect lines_of("out/queries.txt") == [
      "NEW isn't known to fit any vehicle, so it's in a family alone",
      "replacements.csv:2: this row isn't used, since OLD isn't known to fit Caravan 2010-2012",
    ]
  })
}

test "ditto marks in a comment or a description exit with 1, and write nothing" with scenarios {
  (file, text, line) = each(
    ("stock.csv", "part,count,comment\nA,3,\"\nB,4,\"\n", 2),
    ("parts.csv", "part,description\nA,Front pads\nB,\"\nC,\"\nK,\n", 3),
    (
      "fits.csv",
      "part,fit,vehicle,from,to,comment\nA,fits,Hiace,,,\"\nC,does not fit,Hiace,,,\"",
      2,
    ),
  )

  with_book(() => {
    write_file("book/{file}", text)
    stderr = "{file}:{line}: a cell runs over more than one line, and a stray \" may be the cause\n"
      + "partsbook: the book has mistakes, so nothing was written\n"
    expect run_command("book out") == CommandResult { exit_code: 1, stderr }
    expect read_file("out/families.csv") is none
  })
}

test "quoted commas, doubled quotes and Windows line ends are read" with scenarios {
  with_book(() => {
    rows: List<Text> = ["part,count,comment", `A,3,"top shelf, left"`, `B,4,"in the 12"" bin"`, ""]
    write_file("book/stock.csv", rows.join("\r\n"))
    stdout = "Parts:          4\nFamilies:       3\nOpening stock:  7\nQueries:        0\n"
    expect run_command("book out") == CommandResult { stdout }
  })
}

test "a 'same as' row that overlaps a 'replaces' row exits with 1, and writes nothing"
    with scenarios {
  with_book(() => {
    replacements: List<Text> = ["C,same as,A,Hiace,2010,2015", "C,replaces,A,Hiace,2005,2012"]
    write_file("book/replacements.csv", Sample { replacements }.texts()[:replacements])
    result = run_command("book out")
    expect result.exit_code == 1 and result.stdout == ""
    expect result.stderr.starts_with("replacements.csv:2: this 'same as' row clashes with line 3,")
    expect read_file("out/families.csv") is none
  })
}

test "a missing sheet or operand exits with 2" with scenarios {
  with_book(() => {
    remove_file("book/kits.csv")
    stderr = "partsbook: \"book/kits.csv\": no such file or folder\n"
    expect run_command("book out") == CommandResult { exit_code: 2, stderr }
    expect read_file("out/families.csv") is none
    expect run_command("book").exit_code == 2
  })
}

test "a folder with anything in it is left alone, even the book's own" with scenarios {
  with_book(() => {
    expect run_command("book out").exit_code == 0
    write_file("out/families.csv", "edited by hand")
    expect run_command("book out").exit_code == 3
    expect read_file("out/families.csv") == "edited by hand"

    expect run_command("book book").exit_code == 3
    expect read_file("book/notes.txt") == "" and read_file("book/families.csv") is none
  })
}

test "whatever fails, all the files are written or none" with scenarios {
  with_book(() => check_all_or_nothing("book out"))
}

test "two runs at once act as if one ran after the other" with scenarios {
  with_book(() => check_concurrent("book out", "book out"))
}

// "out" has the results of a plain run, and then C is taken out of the book and N put first.
fn with_corrected_book(scene: fn()) {
  with_book(() => {
    expect run_command("book out").exit_code == 0
    write_file("book/parts.csv", "part,description\nN,\nK,\nA,\nB,\n")
    write_file("book/fits.csv", "part,fit,vehicle,from,to\nA,fits,Hiace,,\nK,fits,Hiace,2008,\n")
    write_file("book/replacements.csv", "part,relation,other,vehicle,from,to\nB,same as,A,,,\n")
    scene()
  })
}

test "--since saves the changes and the retired codes, and a plain run has neither" with scenarios {
  with_corrected_book(() => {
    changes = "Add N to F0004, 0 in stock\nDrop C from F0002, had 0\nRetire F0002\n"
    stdout = "Parts:          4\nFamilies:       3\nOpening stock:  9\nQueries:        1\n"
      + "Changes:        3\n{changes}"
    expect run_command("book next --since out") == CommandResult { stdout }
    expect read_file("next/changes.txt") == changes
    expect read_file("next/retired.csv") == "family\nF0002\n"
    expect read_file("out/changes.txt") is none and read_file("out/retired.csv") is none
  })
}

test "earlier results that are missing or can't be read exit with 2, and write nothing"
    with scenarios {
  file = each(Export.all).file_name()
  with_corrected_book(() => {
    if file != "retired.csv" {
      remove_file("out/{file}")
      stderr = "partsbook: \"out/{file}\": no such file or folder\n"
      expect run_command("book next --since out") == CommandResult { exit_code: 2, stderr }
    }

    write_file("out/{file}", [0xff])
    result = run_command("book next --since out")
    expect result.exit_code == 2 and result.stderr.contains("out/{file}")
    expect read_file("next/families.csv") is none
  })
}

test "earlier results with mistakes exit with 1, and write nothing" with scenarios {
  with_corrected_book(() => {
    write_file("out/retired.csv", "family\nF0001\n")
    stderr = "retired.csv:2: F0001 is retired, but is still in families.csv\n"
      + "partsbook: the earlier results have mistakes, so nothing was written\n"
    expect run_command("book next --since out") == CommandResult { exit_code: 1, stderr }
    expect read_file("next/families.csv") is none
  })
}

test "the earlier results can't be saved over" with scenarios {
  with_corrected_book(() => {
    labels = read_file("out/families.csv")
    expect run_command("book out --since out").exit_code == 3
    expect read_file("out/families.csv") == labels and read_file("out/changes.txt") is none
  })
}

test "whatever fails, --since writes all its files or none, and forgets no retired code"
    with scenarios {
  with_corrected_book(() => {
    write_file("out/retired.csv", "family\nF0009\n")
    check_all_or_nothing("book next --since out")
  })
}

test "a run that goes on from one that's being saved sees all of it or none" with scenarios {
  with_corrected_book(() => check_concurrent("book next --since out", "book last --since next"))
}
