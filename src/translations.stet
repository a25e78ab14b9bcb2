// The seller's file of translations, whose rows say what the marketplace's labels mean. It's also
// what `options` prints, so that the seller can fill that in and hand it back.
import csv
import ./catalog { Family, category_headings, family_headings }
import ./evidence { Reading, Source }
import ./names { Name }
import ./options { Option }
import ./sheet { is_heading, read_sheet }

pub data TranslationRow {
  family: Name?,  // With none, it's for each family in the category.
  category: Name,
  option: Option,
  label: Name,
  value: Name,
  // Whether its source says that `options` learned it. It may have been edited since.
  was_learned: Bool,
}

// In the order that they're printed.
type Field = family | category | option | marketplace | seller | source

fn headings_of(field: Field) -> List<Str> {
  match field {
    :family => family_headings
    :category => category_headings
    :option | :marketplace | :seller | :source => [field.name]
  }
}

pub fn printed_headings() -> List<Text> { Field.all.map(field => copy headings_of(field)[0]) }

pub fn printed_row(
  family: Family,
  option: Option,
  label: Name,
  meant: Reading,
  page: Str,
) -> List<Text> {
  Field.all.map(field => match field {
    :family => copy family.name.text
    :category => family.category.text
    :option => option.name
    :marketplace => label.text
    :seller => meant.value()?.text else ""
    :source => printed_source(meant, page)
  })
}

const page_prefix = "page "

pub fn printed_source(meant: Reading, page: Str) -> Text {
  :means(_, source) = meant else return "unsettled"
  match source {
    :page => page_prefix + page
    :family | :category | :spelling | :given => source.name
    :contested => Source.given.name
  }
}

// Whether it's printed for a meaning that the exports teach a whole family.
fn is_learned_source(printed: Str) -> Bool {
  Source.from_name(printed) is some(:family | :category | :spelling)
}

pub fn read_translations(bytes: [u8]) -> List<TranslationRow> {
  file = read_sheet(bytes, Field.all, headings_of)
  family = file.column(:family)
  category = file.column(:category)
  option = file.column(:option)
  label = file.column(:marketplace)
  value = file.column(:seller)
  source = file.optional_column(:source)

  file.rows.filter_map(row => {
    origin = source.map(column => row.cell(column).lower_ascii()) else ""

    // A row can't be for just one page, so a page's color would spread to the family's others.
    if row.cell(value).is_empty() or origin.starts_with(page_prefix) { return none }
    TranslationRow {
      family: if row.cell(family).is_empty() { none } else { name_in(row.code(family)) },
      category: name_in(row.required(category)),
      option: option_named(row.cell(option))
        else fail row.error("the option \"{row.cell(option)}\" isn't color or size"),
      label: name_in(row.cell(label)),
      value: name_in(row.cell(value)),
      was_learned: is_learned_source(origin),
    }
  })
}

fn option_named(written: Str) -> Option? {
  Option.all.first_where(option => option.headings().any(heading => is_heading(written, heading)))
}

// The file may be what `options --csv` printed, which writes - as '- so that it isn't a formula.
// A ' that it wouldn't have added, as in '90s, is part of the name.
fn name_in(cell: Str) -> Name {
  if not cell.has('\'') { return Name(cell) }
  plain = csv.unescape_formula(cell)
  var writer = csv.Writer.for_people(',')
  writer.write_cell(plain)
  Name(if writer.take_text().count("'") == cell.count("'") { plain[..] } else { cell })
}
