// Builds a shop for a test from the rows of its files, and reconciles it.
import ./audit { audit }
import ./catalog { Catalog }
import ./findings { Findings }
import ./market { Market }
import ./matching { Reconciliation, reconcile }
import ./tables
import ./translations { TranslationRow, read_translations }

pub const seller_headings = "sku,family,category,color,size,barcode\n"
pub const market_headings = "listing,page,color,size,barcode\n"
pub const titled_headings = "listing,page,title,color,size,barcode\n"
pub const translation_headings = "family,category,option,marketplace,seller\n"
pub const saved_headings = "family,category,option,marketplace,seller,source\n"

// Variants that several files of tests use.
pub const oxfords = """
  OX-S,Oxford,Gömlek,Mavi,S,101
  OX-M,Oxford,Gömlek,Mavi,M,102
  OX-L,Oxford,Gömlek,Mavi,L,103

  """

pub const ketens = """
  KT-S,Keten,Gömlek,Mavi,S,301
  KT-M,Keten,Gömlek,Mavi,M,302
  KT-L,Keten,Gömlek,Mavi,L,303
  KT-XL,Keten,Gömlek,Mavi,XL,

  """

pub const chinos = "CH-30,Chino,Pantolon,Haki,30,201\nCH-32,Chino,Pantolon,Haki,32,202\n"

pub data Shop { catalog: Catalog, market: Market, rows: List<TranslationRow> = [] }

pub fn Shop.new(variants: Str, listings: Str, given: Str = "") -> Shop {
  Shop {
    catalog: Catalog.read(seller_headings + variants),
    market: Market.read(market_headings + listings),
    rows: read_translations(translation_headings + given),
  }
}

pub fn Shop.titled(variants: Str, listings: Str) -> Shop {
  Shop {
    catalog: Catalog.read(seller_headings + variants),
    market: Market.read(titled_headings + listings),
  }
}

pub fn Shop.reconciled(self) -> Reconciliation { reconcile(@catalog, @market, @rows) }

pub fn Shop.findings(self) -> Findings { audit(@catalog, @market, @reconciled()) }

// The rows of each command's table, without their headings.
pub data Printed { matches: List<List<Text>>, options: List<List<Text>>, check: List<List<Text>> }

pub fn Shop.printed(self) -> Printed {
  reconciled = @reconciled()
  Printed {
    matches: copy tables.of_matches(@catalog, @market, reconciled).rows[1..],
    options: copy tables.of_options(@catalog, @market, reconciled).rows[1..],
    check: copy audit(@catalog, @market, reconciled).table().rows[1..],
  }
}
