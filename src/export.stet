// Writes rows and gaps as CSV, with the catalog's names.
import csv
import ./catalog { Catalog, Names, separator }
import ./compiler { Row, compile }
import ./rates { describe, in_cents }
import ./rule_index { RuleIndex }
import ./rules { SharedRule, cents_for, steps_for }
import ./work { Block, Id, Span, Work, date_text }

const gaps_header = "client,matter,seniority,office,from,to\n"
const table_header = "client,matter,seniority,office,from,to,rate,calculation\n"

// How many lines of the table have matched this work so far.
pub spec fn rows_written(work: Work) -> Int {
  write_row.calls.count(call => call.result is some(block) and block.covers(work))
}

// Writes one client at a time, so that the table is never all in memory. Returns the gaps.
pub fn write_table<E>(
  catalog: Catalog,
  rules: [SharedRule],
  period: Span,
  is_flat: Bool,
  add: fn(Str) fails E,
) -> List<Block> {
  // The catalog's work matches exactly one line if it has a rate, and no other work matches any.
  claim if succeeds {
    every work: Work {
      rows_written(work)
        == Int(catalog.has_work(work, period) and cents_for(rules, work) is not none)
    }
  }

  // That line has the rate and the calculation that the rules give.
  claim before write_row(_, row, _, _) {
    every work: Work {
      if row.block.covers(work) {
        cents_for(rules, work) == row.rate.units
          and in_cents(row.calculation) == steps_for(rules, work)
      }
    }
  }

  // The rest of the catalog's work is in exactly one gap, and no other work is in any.
  claim if succeeds {
    every work: Work {
      result.count(gap => gap.covers(work))
        == Int(catalog.has_work(work, period) and cents_for(rules, work) is none)
    }
  }

  add(table_header)
  by_client = RuleIndex(rules, :client)
  var gaps = List<Block>()
  for client in 0..catalog.clients.spellings.size {
    invariant every work: Work {
      is_done = work.client < client and catalog.has_work(work, period)
      rows_written(work) == Int(is_done and cents_for(rules, work) is not none)
    }

    invariant every work: Work {
      is_done = work.client < client and catalog.has_work(work, period)
      gaps.count(gap => gap.covers(work)) == Int(is_done and cents_for(rules, work) is none)
    }

    compiled = compile(by_client, catalog.work_of(client, period))
    write_rows(catalog, compiled.rows, is_flat, add)
    gaps.extend(compiled.gaps)
  }

  gaps
}

fn write_rows<E>(catalog: Catalog, rows: [Row], is_flat: Bool, add: fn(Str) fails E) {
  claim if succeeds {
    every work: Work {
      if every row in rows { not row.block.lists_twice(work) } {
        rows_written(work) == rows.count(row => row.block.covers(work))
      }
    }
  }

  for at, row in rows {
    invariant every work: Work {
      if every each in rows { not each.block.lists_twice(work) } {
        rows_written(work) == rows[..at].count(done => done.block.covers(work))
      }
    }

    if is_flat {
      write_flat(catalog, row, add)
    } else {
      _ = write_row(catalog, row, price_cells(row), add)
    }
  }
}

// Writes the row as one line for each of its matters, seniorities and offices.
fn write_flat<E>(catalog: Catalog, row: Row, add: fn(Str) fails E) {
  claim if succeeds {
    every work: Work {
      row.block.lists_twice(work) or rows_written(work) == Int(row.block.covers(work))
    }
  }

  price = price_cells(row)
  var single = Row {
    ..row,
    block: Block { ..row.block, matters: [0], seniorities: [0], offices: [0] },
  }

  for matter_at, matter in row.block.matters {
    invariant is_written_before(row.block, matter_at, 0, 0)

    single.block.matters[0] = matter
    for seniority_at, seniority in row.block.seniorities {
      invariant is_written_before(row.block, matter_at, seniority_at, 0)

      single.block.seniorities[0] = seniority
      for office_at, office in row.block.offices {
        invariant is_written_before(row.block, matter_at, seniority_at, office_at)

        single.block.offices[0] = office
        _ = write_row(catalog, single, price, add)
      }
    }
  }
}

// The block's combinations before these positions have been written once, and no other work has.
spec fn is_written_before(block: Block, matter_at: Int, seniority_at: Int, office_at: Int) -> Bool {
  every work: Work {
    is_office_done = block.offices[..office_at].has(work.office)
    is_seniority_done = block.seniorities[..seniority_at].has(work.seniority)
      or (block.seniorities.get(seniority_at) == work.seniority and is_office_done)
    is_done = block.matters[..matter_at].has(work.matter)
      or (block.matters.get(matter_at) == work.matter and is_seniority_done)
    block.lists_twice(work) or rows_written(work) == Int(block.covers(work) and is_done)
  }
}

// Every line of the table has to be written here, since the claims count these calls. The result
// tells them what the line covers.
fn write_row<E>(
  catalog: Catalog,
  row: Row,
  price: [Text],
  add: fn(Str) fails E,
) -> ProofOnly<Block> {
  proved require price == price_cells(row)

  add(line(catalog, row.block, price))
  proof_only(row.block)
}

fn price_cells(row: Row) -> List<Text> { ["{row.rate}", describe(row.calculation)] }

// How many lines of the list of unpriced work have matched this work so far.
pub spec fn gaps_written(work: Work) -> Int {
  write_gap.calls.count(call => call.result is some(block) and block.covers(work))
}

pub fn write_gaps<E>(catalog: Catalog, gaps: [Block], add: fn(Str) fails E) {
  claim if succeeds {
    every work: Work { gaps_written(work) == gaps.count(gap => gap.covers(work)) }
  }

  add(gaps_header)
  for gap in gaps { _ = write_gap(catalog, gap, add) }
}

// Like `write_row`, for the list of unpriced work.
fn write_gap<E>(catalog: Catalog, gap: Block, add: fn(Str) fails E) -> ProofOnly<Block> {
  add(line(catalog, gap, []))
  proof_only(gap)
}

fn line(catalog: Catalog, block: Block, last_cells: [Text]) -> Text {
  // The billing system matches names exactly, so they aren't escaped for a spreadsheet.
  var writer = csv.Writer.for_programs(',', line_ending: :lf)
  writer.write_cell(catalog.clients.spellings[block.client])
  writer.write_cell(listed(catalog.matters[block.client], block.matters))
  writer.write_cell(listed(catalog.seniorities, block.seniorities))
  writer.write_cell(listed(catalog.offices, block.offices))
  writer.write_cell(date_text(block.days.first))
  writer.write_cell(date_text(block.days.last))
  for cell in last_cells { writer.write_cell(cell) }
  writer.take_text()
}

fn listed(names: Names, ids: [Id]) -> Text {
  ids.map(id => names.spellings[id][..]).join(separator)
}
