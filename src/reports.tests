fn files(count: Size) -> List<Text> { List.filled_by(count, index => "article-{index}.txt") }

test "the export's path goes first, then the changed files' names, and then the others'" {
  expect of_export(1, true, Reading { changed: files(1), unreadable: ["a.txt"] })
    == "Exported 1 page (overflow). Can't read a.txt. Changed: article-0.txt."
  expect of_export(1, true, Reading { changed: files(1), unreadable: files(1) + ["a.txt"] })
    == "Exported 1 page (overflow). Can't read article-0.txt, a.txt. Changed: 1 file."
  expect of_export(1, true, Reading { changed: files(1), unreadable: files(3) })
    == "Exported 1 page (overflow). Can't read 3 files. Changed: article-0.txt."
}

test "the report of a huge issue fits" {
  report = of_export(9999, true, Reading { changed: files(10_000), unreadable: files(10_000) })
  expect report
    == "Exported 9,999 pages (overflow). Can't read 10,000 files. Changed: 10,000 files."
  expect report.size <= 80
}

test "an export that fails still tells of the files, and keeps the end of its reason" {
  reading = Reading { changed: ["fair.txt"] }
  expect of_failed_export("june/export: denied", reading)
    == "Can't export: june/export: denied. Changed: fair.txt."

  report = of_failed_export("{"long/".repeat(20)}export: denied", reading)
  expect report.ends_with("/export: denied. Changed: 1 file.") and report.char_count() == 80
}

test "an export that's refused leaves out all else before it cuts the article's name" {
  reading = Reading { changed: ["fair.txt"] }
  expect of_linked_article("a\n.txt", reading)
    == "Can't export: a\u{fffd}.txt is linked to export/issue.txt. Changed: fair.txt."

  (long, longer) = ("{"a".repeat(38)}.txt", "{"a".repeat(57)}.txt")
  expect of_linked_article(long, reading) == "Can't export over {long}. Changed: fair.txt."
  expect of_linked_article(longer, reading) == "Can't export over {longer}."
  expect of_linked_article("a{longer}", reading) == "Can't export over a{longer[..59]}…."
}
