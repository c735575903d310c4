// Writes rows and gaps as CSV, with the catalog's names.
import csv
import time
import ./catalog { Catalog, Names, separator }
import ./compiler { Row }
import ./rates { describe }
import ./work { Block, Id }

pub const gaps_header = "client,matter,seniority,office,from,to\n"
pub const table_header = "client,matter,seniority,office,from,to,rate,calculation\n"

pub fn row_text(catalog: Catalog, row: Row) -> Text { line(catalog, row.block, price_cells(row)) }

// Writes the row as one line for each of its matters, seniorities and offices.
pub fn each_flat_line<E>(catalog: Catalog, row: Row, add: fn(Str) fails E) {
  price = price_cells(row)
  var single = Block { ..row.block, matters: [0], seniorities: [0], offices: [0] }
  for matter in row.block.matters {
    single.matters[0] = matter
    for seniority in row.block.seniorities {
      single.seniorities[0] = seniority
      for office in row.block.offices {
        single.offices[0] = office
        add(line(catalog, single, price))
      }
    }
  }
}

fn price_cells(row: Row) -> List<Text> { ["{row.rate}", describe(row.calculation)] }

pub fn gap_text(catalog: Catalog, gap: Block) -> Text { line(catalog, gap, []) }

fn line(catalog: Catalog, block: Block, last_cells: [Text]) -> Text {
  // The billing system matches names exactly, so they aren't escaped for a spreadsheet.
  var writer = csv.Writer.for_programs(',', line_ending: :lf)
  writer.write_cell(catalog.clients.spellings[block.client])
  writer.write_cell(listed(catalog.matters[block.client], block.matters))
  writer.write_cell(listed(catalog.seniorities, block.seniorities))
  writer.write_cell(listed(catalog.offices, block.offices))
  writer.write_cell(time.Date.from_day_number(block.days.first).text())
  writer.write_cell(time.Date.from_day_number(block.days.last).text())
  for cell in last_cells { writer.write_cell(cell) }
  writer.take_text()
}

fn listed(names: Names, ids: [Id]) -> Text {
  ids.map(id => names.spellings[id][..]).join(separator)
}
