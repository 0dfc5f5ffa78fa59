import ./fixtures { date }

const heading = "Day,Household,Help,Area"

fn rows_of(bytes: [u8], order: DayOrder? = none) -> List<Row> {
  sheet = Sheet.read(bytes)
  sheet.rows.map(cells => sheet.read_row(cells, order))
}

fn visit(number: Int, nickname: Name) -> Row {
  Row { number, day: date("2027-02-03"), nickname, kind: :visit, area: "Mill" }
}

test "columns come in any order and capitals, with either separator and any line ending" {
  (separator, ending, mark) = (each(",", ";"), each("\n", "\r\n", "\r"), each("", "\u{feff}"))
  text = "{mark}\"AREA\"| help |Phone|household|Day{ending}Mill|VISIT|555| Zoë  B |2027-02-03{ending}".replace(
    "|",
    separator,
  )
  expect rows_of(text) == [visit(2, "Zoë B")]
  expect Sheet.read(text).ignored() == ["Phone"]
}

test "a file that isn't UTF-8 is read as Windows-1252" {
  bytes = concat(["{heading}\n2027-02-03,Zo", [u8(0xeb), 0x92], "s,visit,Mill"])
  expect rows_of(bytes) == [visit(2, "Zoë’s")]
  expect from_windows_1252([0x7e, 0x80, 0x8a, 0x8c, 0x96, 0x9c, 0x9f, 0xa3, 0xff]) == "~€ŠŒ–œŸ£ÿ"
}

test "commas in the cells don't hide that semicolons separate them" {
  text = "Day;Household;Help;Area;a,b,c,d,e,f\n2027-02-03;A,b,c,d,e,f;visit;Mill;"
  expect rows_of(text) == [visit(2, "A,b,c,d,e,f")]
}

test "rows have a spreadsheet's numbers, whatever is blank or runs over two lines" {
  text = "\n{heading},Note\n\n2027-02-03,Ann,visit,Mill,\" a\nb \"\n, ,\u{a0},,\n2027-02-03,Bo,visit,Mill"
  expect rows_of(text) == [Row { ..visit(4, "Ann"), note: "a\nb" }, visit(6, "Bo")]
}

test "a heading needs each of four columns, and names none twice" {
  expect Sheet.read("Day,Help,Note\n") fails :missing([:household, :area])
  expect Sheet.read("") fails :missing([:day, :household, :help, :area])
  expect Sheet.read("{heading},day") fails :repeated(:day)
  expect rows_of(template).is_empty() and Sheet.read(template).ignored().is_empty()
}

test "a column with no heading is said to be ignored only if it has something in it" {
  expect Sheet.read("{heading},,,State\n2027-02-03,Ann,visit,Mill,,x,Ohio").ignored()
    == ["column 6", "State"]
}

test "a row says what's wrong with it" {
  (row, why) = each<(Str, BadRow)>(
    (",Ann,visit,Mill", :blank(:day)),
    ("2027-02-03, ,visit,Mill", :blank(:household)),
    ("2027-02-03,Ann,,Mill", :blank(:help)),
    ("2027-02-03,Ann,visit", :blank(:area)),
    ("2027-02-30,Ann,visit,Mill", :unreadable(:day, "2027-02-30")),
    ("2027-02-03,Ann,soup,Mill", :unreadable(:help, "soup")),
    ("2027-02-03,Ann,visit,Mill,Parish", :too_many_cells),
    ("2027-02-03,\"Ann,visit,Mill\n2027-02-03,Bo,visit,Mill", :garbled),
  )
  found = (rows_of("{heading}\n{row}").size catch BadRow(bad) {
    expect bad == why
    0
  })

  expect found == 0
}

test "slashes are read in the order that's given, and in no other" {
  expect read_day("03/02/2027", :day_first) == date("2027-02-03")
  expect read_day("3/2/2027", :month_first) == date("2027-03-02")
  expect read_day("2027/02/03", :month_first) == date("2027-02-03")
  expect read_day("2027-02-03", :day_first) == date("2027-02-03")
  expect read_day("25/12/2026", none) is none and read_day("25/12/2026", :month_first) is none
  for written in ["3/2/27", "2027/02/03", "30/02/2027", "3/2", "+3/2/2027", "3.2.2027"] {
    expect read_day(written, :day_first) is none
  }
}

test "the order is asked for even if only one would fit, but only for a day with slashes" {
  text = "{heading}\n2027-02-03,1/2/2027,visit,Mill\n3/2/27,Ann,visit,Mill\n"
  expect Sheet.read(text).day_with_slashes() is none
  expect Sheet.read("{text}25/12/2026,Ann,visit,Mill").day_with_slashes() == "25/12/2026"
}

test "in the Log's download, only a row that's in a report is reported" {
  start = "{heading},Counts toward,State,Reported to\n2027-02-03,'=Ann,Visit,Mill"
  expect Sheet.read(start).ignored().is_empty()
  expect rows_of("{start},Parish,Unreported") == [visit(2, "=Ann")]
  expect rows_of("{start},Parish,In report 12")[0].reported_to == "Parish"
  expect rows_of("{start},Parish,Unreported,County")[0].reported_to == "County"
  expect rows_of("{start},Parish,In report 1,County") fails BadRow.two_grants
  expect rows_of("{start},,In report 1") fails BadRow.blank(:counts_toward)
}

test "any bytes at all are read or refused" (start: Bool, bytes: List<u8>) {
  _ = rows_of(concat([if start { "{heading}\n" } else { "" }, bytes]), :day_first) catch _ { [] }
}
