// The seller's export: variants, grouped into families.
import ./barcodes { Barcode, barcode_headings }
import ./names { Name }
import ./options { Option, Options }
import ./sheet { read_sheet }

pub type VariantId = index of Catalog.variants
pub type FamilyId = index of Catalog.families

pub data Variant { sku: Text, family: FamilyId, options: Options, barcode: Barcode? }

pub spec fn Variant.has_barcode(self, key: Str) -> Bool { @barcode is some(own) and own.key == key }

// Shirts and trousers that share a name are two families, so a family has just one category.
pub type Family {
  pub readonly name: Name,
  pub readonly category: Name,
  pub readonly colors: Map<Text, Name> = Map(),
  sizes: Map<Text, Name> = Map(),
}
  claim every key, color in @colors { color.key == key }
  claim every key, size in @sizes { size.key == key }

pub fn Family.text(self) -> Text { "{@name.text} ({@category.text})" }

// The colors or the sizes that the family makes, by their keys.
pub fn Family.values(self, option: Option) -> read Map<Text, Name> {
  match option {
    :color => @colors
    :size => @sizes
  }
}

pub fn Family.color_named(self, name: Name) -> Name? {
  claim if result is some(color) { color.key == name.key }
  claim (result is not none) == @colors.has(name.key)

  @colors.get(name.key)
}

pub fn Family.size_named(self, name: Name) -> Name? {
  claim if result is some(size) { size.key == name.key }
  claim (result is not none) == @sizes.has(name.key)

  @sizes.get(name.key)
}

pub type Catalog {
  pub readonly variants: List<Variant> = [],
  pub readonly families: List<Family> = [],
  family_ids: Map<(Text, Text), FamilyId> = Map(),
  by_name: Map<Text, List<FamilyId>> = Map(),
  by_options: Map<(FamilyId, Text, Text), List<VariantId>> = Map(),
  by_barcode: Map<Text, List<VariantId>> = Map(),
}
  claim every key, ids in @by_barcode {
    every id in ids {
      0 <= Int(id) < @variants.size and @variants[id].has_barcode(key)
    }
  }

  // The index of barcodes has each variant that has one, just once.
  claim every at, variant in @variants {
    if variant.barcode is some(barcode) {
      @by_barcode.get(barcode.key) is some(ids) and any id in ids { Int(id) == at }
    }
  }

  claim every _, ids in @by_barcode {
    ids.size > 0 and every at in 1..ids.size { ids[0] < ids[at] }
  }

  // The index of names has each family just once.
  claim every key, ids in @by_name {
    every id in ids {
      0 <= Int(id) < @families.size and @families[id].name.key == key
    }
  }

  claim every at, family in @families {
    @by_name.get(family.name.key) is some(ids) and any id in ids { Int(id) == at }
  }

  claim every _, ids in @by_name {
    ids.size > 0 and every at in 1..ids.size { ids[0] < ids[at] }
  }

  // No two families have the same name and category.
  claim every key, id in @family_ids { @is_in(id, key.1) and @families[id].name.key == key.0 }
  claim every at, family in @families {
    @family_ids.get((family.name.key, family.category.key)) is some(id) and Int(id) == at
  }

  claim every key, ids in @by_options {
    every id in ids {
      0 <= Int(id) < @variants.size
        and @variants[id].family == key.0
        and @variants[id].options.color.key == key.1
        and @variants[id].options.size.key == key.2
    }
  }

  claim every at, variant in @variants {
    @by_options.get((variant.family, variant.options.color.key, variant.options.size.key))
        is some(ids)
      and any id in ids { Int(id) == at }
  }

  claim every _, ids in @by_options { is_rising(ids) }

  // A family has just the colors and sizes that its variants come in.
  claim every variant in @variants {
    @families.get(Int(variant.family)) is some(family)
      and family.colors.has(variant.options.color.key)
      and family.sizes.has(variant.options.size.key)
  }

  claim every at, family in @families {
    (every key, _ in family.colors {
      any variant in @variants {
        Int(variant.family) == at and variant.options.color.key == key
      }
    })
      and every key, _ in family.sizes {
        any variant in @variants {
          Int(variant.family) == at and variant.options.size.key == key
        }
      }
  }

pub spec fn is_rising(ids: [VariantId]) -> Bool {
  every later in 0..ids.size {
    every earlier in 0..later { ids[earlier] < ids[later] }
  }
}

pub spec fn Catalog.is_in(self, family: FamilyId, category: Str) -> Bool {
  0 <= Int(family) < @families.size and @families[family].category.key == category
}

pub spec fn Catalog.has_variant(self, id: VariantId) -> Bool { 0 <= Int(id) < @variants.size }

// Whether this variant has the barcode, and no other does.
pub spec fn Catalog.is_only_owner(self, id: VariantId, key: Str) -> Bool {
  @has_variant(id) and @variants[id].has_barcode(key) and every at, variant in @variants {
    if variant.has_barcode(key) { at == Int(id) }
  }
}

// The name is a key, here and in the lookups by name below.
pub spec fn Catalog.has_name(self, id: FamilyId, name: Str?) -> Bool {
  name is some(key) and @families.get(Int(id))?.name.key == key
}

pub spec fn Catalog.names_a_family(self, name: Str?) -> Bool {
  any id: FamilyId { @has_name(id, name) }
}

// Whether the family's name has one of these keys.
pub spec fn Catalog.is_among(self, id: FamilyId, names: [Text]) -> Bool {
  @families.get(Int(id)) is some(family) and names.has(family.name.key)
}

// Whether this family has the name, and no other does.
spec fn Catalog.is_only_family(self, id: FamilyId, key: Str) -> Bool {
  0 <= Int(id) < @families.size
    and @families[id].name.key == key
    and every at, family in @families {
      if family.name.key == key { at == Int(id) }
    }
}

pub const family_headings: List<Str> = ["family", "style", "model", "model kodu"]
pub const category_headings: List<Str> = ["category", "kategori"]

type Field = sku | family | category | color | size | barcode

table headings_of(field: Field) -> List<Str> {
  :sku      => ["sku", "stok kodu"]
  :family   => family_headings
  :category => category_headings
  :color    => Option.color.headings()
  :size     => Option.size.headings()
  :barcode  => barcode_headings
}

pub fn Catalog.read(bytes: [u8]) -> Catalog {
  export = read_sheet(bytes, Field.all, headings_of)
  sku = export.id_column(:sku)
  family = export.column(:family)
  category = export.column(:category)
  color = export.column(:color)
  size = export.column(:size)
  barcode = export.column(:barcode)

  var catalog = Catalog {}
  for row in export.rows {
    family_id = catalog.add_family(Name(row.required(family)), Name(row.required(category)))
    catalog.add_variant(Variant {
      sku: row.cell(sku),
      family: family_id,
      options: Options { color: Name(row.cell(color)), size: Name(row.cell(size)) },
      barcode: Barcode.read(row, barcode),
    })
  }

  catalog
}

fn Catalog.add_family(edit self, name: Name, category: Name) -> FamilyId {
  claim @is_in(result, category.key) and @families[result].name.key == name.key

  key = (copy name.key, copy category.key)
  if @family_ids.get(key) is some(known) { return known }
  @families.push(Family { name, category })
  id = FamilyId.at(@families, @families.size - 1)
  @family_ids[key] = id
  @by_name.get_or_insert(name.key, []).push(id)
  id
}

fn Catalog.add_variant(edit self, variant: Variant) {
  Options { color, size } = variant.options
  edit family = @families[variant.family]
  _ = family.colors.get_or_insert(color.key, color)
  _ = family.sizes.get_or_insert(size.key, size)
  @variants.push(variant)
  id = VariantId.at(@variants, @variants.size - 1)
  @by_options.get_or_insert((variant.family, copy color.key, copy size.key), []).push(id)
  if variant.barcode is some(barcode) { @by_barcode.get_or_insert(barcode.key, []).push(id) }
}

fn Catalog.with_name(self, name: Str?) -> [FamilyId] {
  claim every id: FamilyId { result.has(id) == @has_name(id, name) }

  key = name else return []
  @by_name.get(key) else []
}

pub fn Catalog.knows_name(self, name: Str?) -> Bool {
  claim result == @names_a_family(name)

  not @with_name(name).is_empty()
}

// A name that's used in several categories identifies no family.
pub fn Catalog.family_named(self, name: Str?) -> FamilyId? {
  claim every id: FamilyId {
    (result == id) == (name is some(key) and @is_only_family(id, key))
  }

  [only] = @with_name(name) else return none
  only
}

pub fn Catalog.family_in(self, name: Name, category: Name) -> FamilyId? {
  claim every id: FamilyId {
    (result == id) == (@is_in(id, category.key) and @has_name(id, name.key))
  }

  @family_ids.get((copy name.key, copy category.key))
}

// A seller may have several SKUs with the same options.
pub fn Catalog.with_options(self, family: FamilyId, options: Options) -> [VariantId] {
  claim is_rising(result)
  claim every id: VariantId {
    result.has(id)
      == (@has_variant(id)
        and @variants[id].family == family
        and @variants[id].options.is_same(options))
  }

  @by_options.get((family, copy options.color.key, copy options.size.key)) else []
}

pub fn Catalog.with_barcode(self, barcode: Barcode) -> [VariantId] {
  claim every id: VariantId {
    result.has(id) == (@has_variant(id) and @variants[id].has_barcode(barcode.key))
  }

  claim result.is_empty() == every variant in @variants { not variant.has_barcode(barcode.key) }

  @by_barcode.get(barcode.key) else []
}

// A barcode that the seller put on several variants identifies none of them.
pub fn Catalog.identify(self, barcode: Barcode?) -> VariantId? {
  claim every id: VariantId {
    (result == id) == (barcode is some(listed) and @is_only_owner(id, listed.key))
  }

  [only] = @with_barcode(try barcode) else return none
  only
}

pub fn Catalog.describe(self, id: VariantId) -> Text {
  "{@families[@variants[id].family].text()} in {@variants[id].options.text()}"
}
