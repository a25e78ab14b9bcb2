import ./sheet { BadExport }
import ./shop { saved_headings, translation_headings }
import ./tables { Table }

fn rows_in(text: Str) -> List<Text> {
  read_translations(text).map(row => {
    "{row.family?.text else "*"}|{row.category.text}|{row.option.name}|{row.label.text}|{row.value.text}"
  })
}

test "the file is read like the exports" {
  text =
    "\u{feff}Seller;Note;MODEL;KATEGORİ;OPTION;Marketplace\r\n M ;x;;Gömlek;size;38\r\n;;;;;\r\n"
  expect rows_in(text + "Std;;Keten;Gömlek;size;")
    == ["*|Gömlek|size|38|M", "Keten|Gömlek|size||Std"]
  expect rows_in(translation_headings).is_empty()
}

test "an option is written as any of its headings may be" {
  expect rows_in("{translation_headings},C,{each("color", "Colour", "RENK")},a,b")
    == ["*|C|color|a|b"]
  expect rows_in("{translation_headings},C,{each("size", "SIZE", "SİZE", "Beden")},a,b")
    == ["*|C|size|a|b"]
}

test "a row with nothing for the seller is skipped, whatever else it has" {
  expect rows_in("{translation_headings}Oxford,Gömlek,color,Green,\nOxford,,fabric,Linen, ")
    .is_empty()
}

test "each column is needed" {
  missing = each("family", "category", "option", "marketplace", "seller")
  expect read_translations(translation_headings.replace(missing, "other")) fails BadExport(refusal)
    and refusal.line == 1
    and refusal.message.starts_with("no column is named {missing}")
}

test "a row is refused for an empty category, another option or a rounded code" {
  (row, message) = each(
    ("Oxford,,color,Blue,Mavi", "category is empty"),
    (",Gömlek,fabric,Linen,Keten", "the option \"fabric\" isn't color or size"),
    (",Gömlek,,Blue,Mavi", "the option \"\" isn't color or size"),
    (
      "8.69E+12,Gömlek,color,Blue,Mavi",
      "a spreadsheet has rounded the family to 8.69E+12, so export it again as text",
    ),
  )
  expect read_translations("{translation_headings},Gömlek,size,38,M\n{row}") fails BadExport(
    refusal
  ) and refusal == BadExport { line: 3, message }
}

test "a name that was printed so that it isn't a formula is read as it was" {
  name: Text = each("-", "+XL", "=A", "@a", "a,-b", "'-", "'90s", "'38", "Levi's")
  headings: List<Text> = translation_headings.trim().split(',').map(heading => copy heading)
  printed = Table { rows: [headings, [name, name, "size", name, name]] }
  expect rows_in(printed.csv()) == ["{name}|{name}|size|{name}|{name}"]
}

test "any other ' is part of the name" {
  name = each("'90s", "'38", "Levi's")
  expect rows_in("{translation_headings}{name},C,size,{name},M") == ["{name}|C|size|{name}|M"]
}

const with_source = saved_headings.replace("source", "Source")

test "a page's row is skipped, whatever else it has" {
  source = each("page P1", "PAGE 7", "\"page a, b\"")
  expect rows_in("{with_source}F,C,color,Blue,Mavi,{source}\nF,,fabric,a,b,{source}").is_empty()
}

test "only the sources that options prints for a whole family mark a row as learned" {
  (source, was_learned) = each(
    ("family", true),
    ("Category", true),
    (" SPELLING", true),
    ("", false),
    ("given", false),
    ("unsettled", false),
    ("page", false),
    ("family meeting", false),
  )
  expect read_translations("{with_source}F,C,size,38,M,{source}").map(row => row.was_learned)
    == [was_learned]
}
