import random
import server/scenarios { CommandResult, run_command, write_file }
import ./drawn { Drawn }
import ./main { with_tool, write_titled }
import ./sheet { BadExport }
import ./shop { saved_headings, translation_headings }
import ./tables { Table }

fn rows_in(text: Str) -> List<Text> {
  read_translations(text).map(row => {
    "{row.family?.text else "*"}|{row.category.text}|{row.option.name}|{row.label.text}|{row.value.text}"
  })
}

test "the file is read like the exports" {
  text =
    "\u{feff}Seller;Note;MODEL;KATEGORİ;OPTION;Marketplace\r\n M ;x;;Gömlek;size;38\r\n;;;;;\r\n"
  expect rows_in(text + "Std;;Keten;Gömlek;size;")
    == ["*|Gömlek|size|38|M", "Keten|Gömlek|size||Std"]
  expect rows_in(translation_headings).is_empty()
}

test "an option is written as any of its headings may be" {
  expect rows_in("{translation_headings},C,{each("color", "Colour", "RENK")},a,b")
    == ["*|C|color|a|b"]
  expect rows_in("{translation_headings},C,{each("size", "SIZE", "SİZE", "Beden")},a,b")
    == ["*|C|size|a|b"]
}

test "a row with nothing for the seller is skipped, whatever else it has" {
  expect rows_in("{translation_headings}Oxford,Gömlek,color,Green,\nOxford,,fabric,Linen, ")
    .is_empty()
}

test "each column is needed" {
  missing = each("family", "category", "option", "marketplace", "seller")
  expect read_translations(translation_headings.replace(missing, "other")) fails BadExport(refusal)
    and refusal.line == 1
    and refusal.message.starts_with("no column is named {missing}")
}

test "a row is refused for an empty category, another option or a rounded code" {
  (row, message) = each(
    ("Oxford,,color,Blue,Mavi", "category is empty"),
    (",Gömlek,fabric,Linen,Keten", "the option \"fabric\" isn't color or size"),
    (",Gömlek,,Blue,Mavi", "the option \"\" isn't color or size"),
    (
      "8.69E+12,Gömlek,color,Blue,Mavi",
      "a spreadsheet has rounded the family to 8.69E+12, so export it again as text",
    ),
  )
  expect read_translations("{translation_headings},Gömlek,size,38,M\n{row}") fails BadExport(
    refusal
  ) and refusal == BadExport { line: 3, message }
}

test "a name that was printed so that it isn't a formula is read as it was" {
  name: Text = each("-", "+XL", "=A", "@a", "a,-b", "'-", "'90s", "'38", "Levi's")
  headings: List<Text> = translation_headings.trim().split(',').map(heading => copy heading)
  printed = Table { rows: [headings, [name, name, "size", name, name]] }
  expect rows_in(printed.csv()) == ["{name}|{name}|size|{name}|{name}"]
}

test "any other ' is part of the name" {
  name = each("'90s", "'38", "Levi's")
  expect rows_in("{translation_headings}{name},C,size,{name},M") == ["{name}|C|size|{name}|M"]
}

const with_source = saved_headings.replace("source", "Source")

test "a page's row is skipped, whatever else it has" {
  source = each("page P1", "PAGE 7", "\"page a, b\"")
  expect rows_in("{with_source}F,C,color,Blue,Mavi,{source}\nF,,fabric,a,b,{source}").is_empty()
}

test "only the sources that options prints for a whole family mark a row as learned" {
  (source, was_learned) = each(
    ("family", true),
    ("Category", true),
    (" SPELLING", true),
    ("", false),
    ("given", false),
    ("unsettled", false),
    ("page", false),
    ("family meeting", false),
  )
  expect read_translations("{with_source}F,C,size,38,M,{source}").map(row => row.was_learned)
    == [was_learned]
}

test "each command refuses a bad file of translations, and names the line" with scenarios {
  with_tool(() => {
    write_file(
      "given",
      "{translation_headings},Gömlek,color,Blue,Mavi\n,Gömlek,fabric,Linen,Keten\n",
    )
    expect run_command("{each("check", "matches", "options")} seller market --translations given")
      == CommandResult {
        exit_code: 2,
        stderr: "variants: given:3: the option \"fabric\" isn't color or size\n",
      }
  })
}

test "a refusal names the file of translations that's at fault, wherever it comes" with scenarios {
  (name, message) = each(
    ("bad", "bad:2: the option \"fabric\" isn't color or size"),
    ("gone", "gone: no such file or folder"),
  )
  files = each(["good", name], [name, "good"])
  with_tool(() => {
    write_file("good", "{translation_headings},Gömlek,color,Red,Kırmızı\n")
    write_file("bad", "{translation_headings},Gömlek,fabric,Linen,Keten\n")
    expect run_command("check seller market --translations {files[0]} --translations {files[1]}")
      == CommandResult { exit_code: 2, stderr: "variants: {message}\n" }
  })
}

test "a file with no rows, or none that's filled in, changes nothing" (seed: u64) with scenarios {
  shop = Drawn(seed)
  unfilled = shop.printed().options.map(row => "{row[..4].join(",")},\n").join("")
  with_tool(() => {
    write_titled(shop.variant_lines(), shop.listing_lines())
    write_file("given", translation_headings + if seed % 2 == 0 { "" } else { unfilled[..] })
    for command in ["check", "matches", "options"] {
      expect run_command("{command} seller market --translations given")
        == run_command("{command} seller market")
    }
  })
}

test "a second file of translations doesn't drop the first" with scenarios {
  variants = """
    M1,Oxford,Gömlek,Mavi,S,1
    M2,Oxford,Gömlek,Mavi,M,2
    S1,Oxford,Gömlek,Siyah,S,3
    S2,Oxford,Gömlek,Siyah,M,4
    B1,Oxford,Gömlek,Bej,L,
    """

  listings = """
    A,P1,Oxford,Black,S,1
    B,P1,Oxford,Black,M,2
    C,P1,Oxford,Blue,S,3
    D,P1,Oxford,Blue,M,4
    E,P1,Oxford,Beige,40,
    """

  colors = """
    family,category,option,marketplace,seller
    ,Gömlek,color,Black,Siyah
    ,Gömlek,color,Blue,Mavi
    ,Gömlek,color,Beige,Bej
    """

  sizes = """
    model;kategori;option;marketplace;seller
    ;Gömlek;size;40;L
    """

  with_tool(() => {
    write_titled(variants, listings)
    write_file("colors", colors)
    write_file("sizes", sizes)
    expect run_command("matches seller market --csv --translations colors --translations sizes")
      == CommandResult {
        stdout: """
          \u{feff}listing,page,color,size,sku,result
          A,P1,Black,S,,wrong_option
          B,P1,Black,M,,wrong_option
          C,P1,Blue,S,,wrong_option
          D,P1,Blue,M,,wrong_option
          E,P1,Beige,40,B1,by_translation

          """,
      }
  })
}

// The same table, with its columns in any order and any separator.
fn rearranged(edit rng: random.Rng, file: Str) -> Text {
  rows = csv.rows(file, ',')
  var order = List.filled_by(rows[0].size, at => at)
  rng.shuffle(edit order)
  separator = [",", ";", "\t"][rng.below(3)]
  rows.map(row => order.map(at => copy row[at]).join(separator)).join("\n")
}

test "rows that are spread over several files are read as if they were in one" (seed: u64)
    with scenarios {
  shop = each(Drawn.translated(seed), Drawn.handed_back(seed))
  with_tool(() => {
    write_titled(shop.variant_lines(), shop.listing_lines())
    write_file("whole", shop.translation_file())
    var rng = random.new(seed), inputs = "seller market", start = 0
    for part in 1..=3 {
      end = if part == 3 { shop.rows.size } else { start + rng.below(shop.rows.size - start + 1) }
      file = Drawn { rows: shop.rows[start..end] }.translation_file()
      write_file("part{part}", rearranged(edit rng, file))
      inputs += " --translations part{part}"
      start = end
    }

    for command in ["check", "matches", "options"] {
      expect run_command("{command} {inputs}")
        == run_command("{command} seller market --translations whole")
    }
  })
}
