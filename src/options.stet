// A color and a size, in the seller's words or in the marketplace's.
import ./names { Name }

pub type Option = color | size

pub fn Option.headings(self) -> List<Str> {
  match self {
    :color => ["color", "colour", "renk"]
    :size => ["size", "beden"]
  }
}

pub data Options { color: Name, size: Name }

pub fn Options.of(self, option: Option) -> read Name {
  match option {
    :color => @color
    :size => @size
  }
}

pub fn Options.text(self) -> Text { "{@color.shown()} / {@size.shown()}" }

pub spec fn Options.is_same(self, other: Options) -> Bool {
  @color.key == other.color.key and @size.key == other.size.key
}
