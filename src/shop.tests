// Builds both exports for a test.
import ./catalog { Catalog }
import ./market { Market }

pub data Shop { catalog: Catalog, market: Market }

pub const seller_headings = "sku,family,category,color,size,barcode\n"
pub const market_headings = "listing,page,color,size,barcode\n"

pub fn Shop.new(variants: Str, listings: Str) -> Shop {
  Shop {
    catalog: Catalog.read(seller_headings + variants),
    market: Market.read(market_headings + listings),
  }
}

pub const titled_headings = "listing,page,title,color,size,barcode\n"

pub fn Shop.titled(variants: Str, listings: Str) -> Shop {
  Shop {
    catalog: Catalog.read(seller_headings + variants),
    market: Market.read(titled_headings + listings),
  }
}

pub const translation_headings = "family,category,option,marketplace,seller\n"
pub const saved_headings = "family,category,option,marketplace,seller,source\n"
