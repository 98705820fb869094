import ./fixtures { gap, triangle_of }

fn refusal(text: Str) -> Text {
  _ = read(text) catch problem { return problem.message }
  "accepted"
}

test "the same counts are read from each usual shape of table" {
  text = each(
    "2026-01,1200,800,600\n2026-02,500,400\n2026-03,300",
    "2026-03;300\r\n\r\n2026-02;500;400\r\n2026-01;1.200;800;600\r\n",
    "Cohort\tSize\tM1\tM2\nJan 2026\t1,200\t800\t600\nFeb 2026\t500\t400\t-\nMar 2026\t300\t\t",
    ",Users,0,1,2,Total\n2026-01,1200,1200,800,600,2600\n2026-02,500,500,400,,900\n2026-03,300,300\nTotal,2000",
    ",Jan-26,Feb-26,Mar-26\nJan-26,1200,800,600\nFeb-26,0,500,400\nMar-26,,,300",
    "2026-01,1200,800,600\n2026-02,,500,400\n2026-03,,,300",
    "2026-01,1200,800,600\n2026-02,500,400,0\n2026-03,300,0,0",
    "2026-01,1200,800,600,~450\n2026-02,500,400,~300\n2026-03,300,~212",
  )
  expect read(text).counts == triangle_of([[1200, 800, 600], [500, 400], [300]])
}

test "a missing month or cell stays blank, and a growing count is kept as it is" {
  expect read("2026-01,10,,12\n2026-03,5").counts == triangle_of([[10, gap, 12], [gap], [5]])
  expect read("Month,1,2\n2026-01,9,8").counts == triangle_of([[gap, 9, 8]])
}

test "only zeros past the latest month are dropped, and they can be kept" {
  text = "2026-01,10,0,0\n2026-02,5,0"
  expect read(text).counts == triangle_of([[10, 0], [5]]) and read(text).trailing_zeros == 2
  expect read(text, keeps_trailing_zeros: true).counts == triangle_of([[10, 0, 0], [5, 0]])
}

test "a column of ad spend is read as money" {
  intake = read("Month\tAd spend\tSign-ups\n2026-01\t$1,500.50\t30").counts.intakes[0]
  expect intake.ad_spend == 1500.50 and intake.counts == [some(30)]
}

test "an unclear table is refused, with the reason" {
  expect refusal(each("", "hello", "2026-01 10 8")).starts_with("No counts were found.")
  expect refusal("2026-01,9\nSpring,5").starts_with("“Spring” isn’t a sign-up month.")
  expect refusal("Jna 2026,9,8\nFeb 2026,5").starts_with("“Jna 2026” isn’t a sign-up month.")
  expect refusal("2026-01,100%").starts_with("2026-01: “100%” is a percentage")
  expect refusal("2026-01,9\nJan 2026,5") == "There are two rows for 2026-01."
  expect refusal(",Size,0\n2026-01,9,8") == "2026-01: month 0 is given as both 9 and 8."
  expect refusal(",0\n2026-01,9,8") == "2026-01: “8” is in a column that has no heading."
  expect refusal(",2025-12\n2026-01,9") == "2026-01: 9 are counted before they signed up."
  expect refusal("2026-01,9\n2036-01,5") == too_long().message
  expect refusal(",9223372036854775807\n2026-01,9") == "2026-01: {too_long().message}"
  expect refusal("2026-01,9\n2035-12,5") == "accepted"
}

table Piece | text: Str {
  january   | "2026-01"
  march     | "Mar 2026"
  zero      | "0"
  seven     | "7"
  spend     | "Spend"
  comma     | ","
  tab       | "\t"
  quote     | "\""
  newline   | "\n"
}

test "no jumble of cells makes the reader panic" (pieces: List<Piece>) {
  _ = refusal(pieces.map(piece => Text(piece.text)).join(""))
}
