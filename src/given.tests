import ./shop { Shop }

const variants = """
  1,Oxford,Gömlek,Mavi,M,
  2,Oxford,Gömlek,Siyah,38,
  3,Keten,Gömlek,Mavi,M,
  4,Keten,Gömlek,Lacivert,L,
  5,Oxford,Ayakkabı,Mavi,38,
  """

// The label's given meaning in the Oxford shirt, the Keten shirt and the Oxford shoe.
fn meanings(rows: Str, option: Option, label: Str) -> List<Text> {
  example = Shop(variants, "", rows)
  given = Given(example.catalog, example.rows)
  example.catalog.families.map(family => given.meaning(family, option, Name(label))?.text else "")
}

test "a row is for its family, or for each one in its category that makes its color or size" {
  expect meanings("OXFORD,gömlek,color,blue,MAVİ", :color, "Blue") == ["Mavi", "", ""]
  expect meanings(",Gömlek,color,Blue,Mavi", :color, "Blue") == ["Mavi", "Mavi", ""]
  expect meanings(",Gömlek,size,40,L", :size, "40") == ["", "L", ""]
  expect meanings(",Gömlek,size,40,L", :color, "40") == ["", "", ""]
  expect meanings(",Gömlek,color,Blue,MAVI", :color, "Blue") == ["", "", ""]
}

test "a family's own rows set its category's aside, but only if they count" {
  blue = ",Gömlek,color,Blue,Mavi\n"
  expect meanings("{blue}Keten,Gömlek,color,Blue,Lacivert", :color, "Blue")
    == ["Mavi", "Lacivert", ""]
  expect meanings("{blue}Keten,Gömlek,color,Blue,Siyah", :color, "Blue") == ["Mavi", "Mavi", ""]
}

test "rows that disagree give no meaning to a family that makes both" {
  blue = ",Gömlek,color,Blue,Mavi\n"
  expect meanings("{blue}{blue},Gömlek,color,Blue,Lacivert", :color, "Blue") == ["Mavi", "", ""]

  both = "Keten,Gömlek,color,Blue,Mavi\nKeten,Gömlek,color,Blue,Lacivert"
  expect meanings(blue + both, :color, "Blue") == ["Mavi", "", ""]
}

test "a label that's spelled like a color gets no given meaning, but one like a size does" {
  expect meanings(",Gömlek,color,Siyah,Mavi", :color, "Siyah") == ["", "Mavi", ""]
  expect meanings(",Gömlek,color,Mavi,Mavi", :color, "Mavi") == ["", "", ""]
  expect meanings(",Gömlek,size,38,M", :size, "38") == ["M", "M", ""]
}
