// Writes rows and gaps as CSV, with the catalog's names.
import csv
import time
import ./catalog { Catalog, Names, separator }
import ./compiler { Row }
import ./rates { describe }
import ./work { Block, Id }

pub const gaps_header = "client,matter,seniority,office,from,to\n"
pub const table_header = "client,matter,seniority,office,from,to,rate,calculation\n"

pub fn row_text(catalog: Catalog, row: Row) -> Text {
  line(catalog, row.block, ["{row.rate}", describe(row.calculation)])
}

pub fn gap_text(catalog: Catalog, gap: Block) -> Text { line(catalog, gap, []) }

fn line(catalog: Catalog, block: Block, last_cells: [Text]) -> Text {
  // The billing system matches names exactly, so they aren't escaped for a spreadsheet.
  var writer = csv.Writer.for_programs(',', line_ending: :lf)
  writer.write_cell(catalog.clients.spellings[block.client])
  writer.write_cell(listed(catalog.matters[block.client], block.matters))
  writer.write_cell(listed(catalog.seniorities, block.seniorities))
  writer.write_cell(listed(catalog.offices, block.offices))
  writer.write_cell(time.Date.from_day_number(block.days.first).text())
  writer.write_cell(time.Date.from_day_number(block.days.last).text())
  for cell in last_cells { writer.write_cell(cell) }
  writer.take_text()
}

fn listed(names: Names, ids: [Id]) -> Text {
  ids.map(id => names.spellings[id][..]).join(separator)
}
