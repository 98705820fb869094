import ./fixtures { gap, refusal, triangle_of }
import ./importing { read }

test "an empty row at the top doesn't hide that the cells are split by semicolons" {
  expect read("2026-04\n2026-01;500;410;365").counts == triangle_of([[500, 410, 365]])
}

test "ditto marks in a column of notes don't swallow a row unnoticed" {
  separator = each("\t", ",")
  start = "Month,Sign-ups,Notes\n2026-01,500,promo\n2026-02,620,"
  expect refusal((start + "\"\n2026-03,580,\"").replace(",", separator))
    == "The row for 2026-03 is inside another cell’s quotation marks. Take those out."
  expect read((start + "\"ended\nMar 2026, or so\"\n2026-03,580").replace(",", separator)).counts
    == triangle_of([[500, gap, gap], [620], [580]])
}
