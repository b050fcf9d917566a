fn where_after(lines: [Text]) -> Text? {
  var location = Location {}
  for line in lines { location = location.after(try Heading.read(line)) }

  location.name()
}

test "a heading is in any case, and is followed by nothing or by punctuation and any text" {
  for (line, name) in [
    ("Page 4", "Page 4"),
    ("PAGE FOUR (two panels)", "Page 4"),
    ("page twenty-two: dawn", "Page 22"),
    ("Page Twenty Two", "Page 22"),
    ("PAGE TWENTY - TWO PANELS", "Page 20"),
    ("PAGE TWENTY—TWO PANELS", "Page 20"),
    ("Page 6 - 7 panels", "Page 6"),
    ("Page\u{a0}123456789012345678901234567890", "Page 123456789012345678901234567890"),
    ("Panel 1. A dark stair.", "Panel 1"),
    ("PANEL\tNINE — MARA: Hello.", "Panel 9"),
    ("PAGES 6-7", "Pages 6-7"),
    ("Pages six – seven (a spread)", "Pages 6-7"),
    ("PAGES TWENTY-TWENTY-ONE", "Pages 20-21"),
    ("PAGES TWENTY-TWO--TWENTY-THREE", "Pages 22-23"),
  ] {
    expect where_after([line]) == name
  }
}

test "a line that only starts like a heading isn't one" {
  for line in [
    "",
    "Page",
    "Page: 4",
    "Page one says AT 10:30",
    "Page twenty-two says so",
    "Page 4a",
    "Page zero",
    "Page one hundred",
    "Pageant 4",
    "Page fourth",
    "Panels 1-2",
    "Pages 6",
    "Pages 6 7",
    "Pages 6-7 are torn",
    "See page 4",
    "Page 2 + 2",
  ] {
    expect Heading.read(line) is none
  }
}

test "every number from one to ninety-nine can be in words" {
  digits = "ONE TWO THREE FOUR FIVE SIX SEVEN EIGHT NINE"
  var counting =
    "{digits} TEN ELEVEN TWELVE THIRTEEN FOURTEEN FIFTEEN SIXTEEN SEVENTEEN EIGHTEEN NINETEEN"
  for round in "TWENTY THIRTY FORTY FIFTY SIXTY SEVENTY EIGHTY NINETY".words() {
    counting += " {round}"
    for digit in digits.words() { counting += " {round}-{digit}" }
  }

  expect counting.split_text(" ").map(word => where_after(["PAGE {word}"]) else "")
    == List.filled_by(99, at => "Page {at + 1}")
}

test "a panel keeps the page, and a new page clears the panel" {
  expect where_after([]) == ""
  expect where_after(["Page 4", "Panel 1", "Panel 2"]) == "Page 4, panel 2"
  expect where_after(["Page 4", "Panel 1", "Page 5"]) == "Page 5"
  expect where_after(["Panel 1", "Pages 6-7"]) == "Pages 6-7"
  expect where_after(["Pages 6-7", "Panel 1"]) == "Pages 6-7, panel 1"
}
