// Runs whose tables show the order of the rules, and raises, freezes and rounding.
import server/scenarios { CommandResult, run_command }
import ./main { table_of, whole_year, with_acme, with_two_offices }

test "discounts and caps apply in their declared order" with scenarios {
  rules = """
    action,amount,office
    set,500,
    discount,10%,London
    cap,400,
    discount,10%,Paris
    """
  rows = """
    Acme,Merger|Patents,Partner|Associate,London,2027-01-01,2027-12-31,400.00,set 500.00; less 10% = 450.00; capped at 400.00
    Acme,Merger|Patents,Partner|Associate,Paris,2027-01-01,2027-12-31,360.00,set 500.00; capped at 400.00; less 10% = 360.00
    """
  with_two_offices(rules, () => {
    expect run_command(whole_year) == CommandResult { stdout: table_of(rows) }
  })
}

test "a firm-wide raise goes on top of a client's cap" with scenarios {
  rules = """
    action,amount,client,from
    set,800,,
    cap,700,Acme,
    raise,2.50%,,2027-04-01
    """
  rows = """
    Acme,Merger|Patents,Partner|Associate,London,2027-01-01,2027-03-31,700.00,set 800.00; capped at 700.00
    Acme,Merger|Patents,Partner|Associate,London,2027-04-01,2027-12-31,717.50,set 800.00; capped at 700.00; plus 2.5% = 717.50
    """
  with_acme(rules, () => {
    result = run_command(whole_year)
    expect result.exit_code == 0 and result.stdout == table_of(rows)
    expect result.stderr
      == "rate-rows: rules.csv:3: warning: followed by the firm-wide raise on line 4\n"
  })
}

test "a matter can have last year's rates, less 10%" with scenarios {
  rules = """
    action,amount,client,matter,seniority,from,as_of,source
    set,800,,,Partner,,,Standard
    set,400.10,,,Associate,,,Standard
    raise,5%,,,,2027-01-01,,Review
    freeze,0%,Acme,Merger,,,2026-12-31,Addendum
    discount,10%,Acme,,,,,Letter
    """
  rows = """
    Acme,Merger,Partner,London,2027-01-01,2027-12-31,720.00,set 800.00 (Standard); plus 5% = 840.00 (Review); frozen at 800.00 as of 2026-12-31 (Addendum); less 10% = 720.00 (Letter)
    Acme,Merger,Associate,London,2027-01-01,2027-12-31,360.09,set 400.10 (Standard); plus 5% = 420.11 (Review); frozen at 400.10 as of 2026-12-31 (Addendum); less 10% = 360.09 (Letter)
    Acme,Patents,Partner,London,2027-01-01,2027-12-31,756.00,set 800.00 (Standard); plus 5% = 840.00 (Review); less 10% = 756.00 (Letter)
    Acme,Patents,Associate,London,2027-01-01,2027-12-31,378.10,set 400.10 (Standard); plus 5% = 420.11 (Review); less 10% = 378.10 (Letter)
    """
  with_acme(rules, () => {
    result = run_command(whole_year)
    expect result.exit_code == 0 and result.stdout == table_of(rows)
  })
}

test "each year's freeze builds on the one before" with scenarios {
  rules = """
    action,amount,client,from,to,as_of
    set,800,,,,
    raise,5%,,2027-01-01,,
    raise,5%,,2028-04-01,,
    freeze,3%,Acme,,2027-12-31,2026-12-31
    freeze,3.00%,Acme,,2028-12-31,2027-12-31
    """
  rows = """
    Acme,Merger|Patents,Partner|Associate,London,2027-07-01,2027-12-31,824.00,set 800.00; plus 5% = 840.00; frozen at 800.00 as of 2026-12-31 plus 3% = 824.00
    Acme,Merger|Patents,Partner|Associate,London,2028-01-01,2028-03-31,840.00,set 800.00; plus 5% = 840.00
    Acme,Merger|Patents,Partner|Associate,London,2028-04-01,2028-12-31,848.72,set 800.00; plus 5% = 840.00; plus 5% = 882.00; frozen at 824.00 as of 2027-12-31 plus 3% = 848.72
    Acme,Merger|Patents,Partner|Associate,London,2029-01-01,2029-01-31,882.00,set 800.00; plus 5% = 840.00; plus 5% = 882.00
    """
  with_acme(rules, () => {
    result = run_command("catalog.csv rules.csv --from 2027-07-01 --to 2029-01-31")
    expect result.exit_code == 0 and result.stdout == table_of(rows)
  })
}

test "a replaced rule still gives a freeze its base" with scenarios {
  rules = """
    action,amount,client,matter,seniority,from,to,as_of
    set,800,Acme,,,,,
    cap,700,Acme,Patents,Associate,,2026-06-30,
    set,900,,,,2027-01-01,,
    freeze,0%,Acme,,,2027-01-01,,2026-06-30
    discount,50%,Acme,,,,2026-12-31,
    """
  rows = """
    Acme,Merger,Partner,London,2027-01-01,2027-12-31,800.00,set 900.00; frozen at 800.00 as of 2026-06-30
    Acme,Merger,Associate,London,2027-01-01,2027-12-31,800.00,set 900.00; frozen at 800.00 as of 2026-06-30
    Acme,Patents,Partner,London,2027-01-01,2027-12-31,800.00,set 900.00; frozen at 800.00 as of 2026-06-30
    Acme,Patents,Associate,London,2027-01-01,2027-12-31,700.00,set 900.00; frozen at 700.00 as of 2026-06-30
    """
  with_acme(rules, () => {
    result = run_command("{whole_year} --flat")
    expect result.exit_code == 0 and result.stdout == table_of(rows)
    expect result.stderr
      == "rate-rows: rules.csv:2: warning: partly replaced by the firm-wide set on line 4\n"
  })
}

test "a freeze leaves work that has no base as it was" with scenarios {
  rules = """
    action,amount,seniority,from,to,as_of
    set,800,Partner,,2027-06-30,
    set,400,Associate,2027-02-01,,
    raise,10%,,2027-01-01,,
    freeze,0%,,,,2026-12-31
    """
  rows = """
    Acme,Merger|Patents,Partner,London,2027-01-01,2027-06-30,800.00,set 800.00; plus 10% = 880.00; frozen at 800.00 as of 2026-12-31
    Acme,Merger|Patents,Associate,London,2027-02-01,2027-12-31,440.00,set 400.00; plus 10% = 440.00
    """
  with_acme(rules, () => {
    result = run_command(whole_year)
    expect result.exit_code == 1 and result.stdout == table_of(rows)
    expect result.stderr.starts_with(
      "rate-rows: rules.csv:5: warning: no rate to freeze on 2026-12-31\n"
    )
  })
}

test "four years of monthly freezes leave one step" with scenarios {
  var rules = "action,amount,from,as_of\nset,800,,\nraise,5%,2027-01-01,\n"
  for year in 2023..=2026 {
    for month in 1..=12 { rules.add("freeze,0%,,{year}-{month.zero_pad(2)}-01\n") }
  }

  rows = """
    Acme,Merger|Patents,Partner|Associate,London,2027-01-01,2027-12-31,800.00,set 800.00; plus 5% = 840.00; frozen at 800.00 as of 2023-01-01
    """
  with_acme(rules, () => {
    expect run_command(whole_year) == CommandResult { stdout: table_of(rows) }
  })
}

test "a raise and a discount each round to their own multiple" with scenarios {
  rules = """
    action,amount,matter,client,seniority,round_to,source
    set,785,,,Partner,,Standard
    set,410,,,Associate,,Standard
    raise,4.5%,,,,5,Review
    discount,12.5%,Merger,Acme,,1,Letter
    """
  rows = """
    Acme,Merger,Partner,London,2027-01-01,2027-12-31,718.00,set 785.00 (Standard); plus 4.5% to the nearest 5.00 = 820.00 (Review); less 12.5% to the nearest 1.00 = 718.00 (Letter)
    Acme,Merger,Associate,London,2027-01-01,2027-12-31,376.00,set 410.00 (Standard); plus 4.5% to the nearest 5.00 = 430.00 (Review); less 12.5% to the nearest 1.00 = 376.00 (Letter)
    Acme,Patents,Partner,London,2027-01-01,2027-12-31,820.00,set 785.00 (Standard); plus 4.5% to the nearest 5.00 = 820.00 (Review)
    Acme,Patents,Associate,London,2027-01-01,2027-12-31,430.00,set 410.00 (Standard); plus 4.5% to the nearest 5.00 = 430.00 (Review)
    """
  with_acme(rules, () => {
    expect run_command(whole_year) == CommandResult { stdout: table_of(rows) }
  })
}

test "a step says what it's rounded to whenever the cell is filled" with scenarios {
  rules = """
    action,amount,client,matter,seniority,round_to
    set,450.55,,,,
    discount,10%,Acme,Merger,Partner,1
    discount,10%,Acme,Merger,Associate,0.25
    discount,10%,Acme,Patents,Partner,0.01
    discount,10%,Acme,Patents,Associate,
    """
  rows = """
    Acme,Merger,Partner,London,2027-01-01,2027-12-31,405.00,set 450.55; less 10% to the nearest 1.00 = 405.00
    Acme,Merger,Associate,London,2027-01-01,2027-12-31,405.50,set 450.55; less 10% to the nearest 0.25 = 405.50
    Acme,Patents,Partner,London,2027-01-01,2027-12-31,405.50,set 450.55; less 10% to the nearest 0.01 = 405.50
    Acme,Patents,Associate,London,2027-01-01,2027-12-31,405.50,set 450.55; less 10% = 405.50
    """
  with_acme(rules, () => {
    expect run_command(whole_year) == CommandResult { stdout: table_of(rows) }
  })
}

test "a raise of 0% only rounds up" with scenarios {
  rules = """
    action,amount,office,round_to
    set,782,London,
    set,784,Paris,
    raise,0%,,5
    """
  rows = """
    Acme,Merger|Patents,Partner|Associate,London,2027-01-01,2027-12-31,782.00,set 782.00
    Acme,Merger|Patents,Partner|Associate,Paris,2027-01-01,2027-12-31,785.00,set 784.00; plus 0% to the nearest 5.00 = 785.00
    """
  with_two_offices(rules, () => {
    expect run_command(whole_year) == CommandResult { stdout: table_of(rows) }
  })
}

test "a freeze's base is the rounded rate" with scenarios {
  rules = """
    action,amount,client,matter,from,as_of,round_to
    set,785,,,,,
    raise,4.5%,,,2027-01-01,,5
    raise,4.5%,,,2028-01-01,,5
    freeze,3%,Acme,Merger,,2027-12-31,
    """
  rows = """
    Acme,Merger,Partner|Associate,London,2028-01-01,2028-12-31,844.60,set 785.00; plus 4.5% to the nearest 5.00 = 820.00; plus 4.5% to the nearest 5.00 = 855.00; frozen at 820.00 as of 2027-12-31 plus 3% = 844.60
    Acme,Patents,Partner|Associate,London,2028-01-01,2028-12-31,855.00,set 785.00; plus 4.5% to the nearest 5.00 = 820.00; plus 4.5% to the nearest 5.00 = 855.00
    """
  with_acme(rules, () => {
    expect run_command("catalog.csv rules.csv --from 2028-01-01 --to 2028-12-31")
      == CommandResult { stdout: table_of(rows) }
  })
}

test "a rounded discount gives no rate to work that has none" with scenarios {
  rules = """
    action,amount,seniority,round_to
    set,785,Partner,
    discount,15%,,10
    """
  rows = """
    Acme,Merger,Partner,London,2027-01-01,2027-12-31,670.00,set 785.00; less 15% to the nearest 10.00 = 670.00
    Acme,Patents,Partner,London,2027-01-01,2027-12-31,670.00,set 785.00; less 15% to the nearest 10.00 = 670.00
    """
  with_acme(rules, () => {
    result = run_command("{whole_year} --flat")
    expect result.exit_code == 1 and result.stdout == table_of(rows)
    expect result.stderr.contains("Acme,Merger|Patents,Associate,London,2027-01-01,2027-12-31")
  })
}
