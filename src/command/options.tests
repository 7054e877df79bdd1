// Which options are accepted, what they default to, and which are refused.
import server/scenarios { run_command, write_file }
import ../main { with_tool }
import ../model { rebate_due }
import ../samples { Rung, header, rising_slabs, two_decimals }
import ../scheme { Rate }
import ./helpers { add_up, expect_printed, expect_refused, settle }

test "an option that's left out has the default that the help gives" with scenarios {
  trade = "--seed 1 --devices 4 --shops 3 --start 2026-04-01 --days 30"
  faults = "--offline 30 --crashes 10 --repeats 15 --loss 10 --delays 20"
  with_tool(() => { expect run_command("") == run_command("{trade} {faults}") })
}

test "slabs replace the standard scheme, and can come in any order" with scenarios {
  with_tool(() => {
    totals = add_up(run_command("--slab 50000:10 --slab 0:0.25").stdout)
    expect totals.map(((_, purchases, credit)) => (purchases, credit))
      == [(43_151_89, 107_87), (57_248_57, 5_724_85), (78_398_79, 7_839_87)]
  })
}

test "any slabs give the rebate that they promise, through crashes too" (
  seed: u16,
  first: (Rung, Rate),
  others: List<(Rung, Rate)>,
) with scenarios {
  slabs = rising_slabs([first] + others).reversed()
  options = slabs.map(slab => "--slab {slab.from / 100}:{two_decimals(slab.rate)}")
  with_tool(() => {
    result = run_command("--seed {seed} --crashes 60 {options.join(" ")}")
    totals = add_up(result.stdout)
    expect result.exit_code == 0 and not totals.is_empty()
    for (_, purchases, credit) in totals { expect credit == rebate_due(slabs, purchases) }
  })
}

test "a slab can be 0% or 100%, and an order can be for 100 crore" with scenarios {
  rows = """
    2026-04-01,Asha,order,Das,I1,999.99
    2026-04-02,Asha,order,Gupta,I2,1000000000
    2026-04-03,Ravi,return,I2,R1,0.01
    """
  output = """
    Das, 2026-04, in rupees
    Date        Document   Purchases  Credit  Evidence
    2026-04-01  Order I1      999.99
                Net           999.99    0.00
                Due at 0%               0.00

    Gupta, 2026-04, in rupees
    Date        Document                     Purchases             Credit  Evidence
    2026-04-02  Order I2             1,00,00,00,000.00
    2026-04-02  Credit note Asha-N1                     1,00,00,00,000.00  I2 = 1,00,00,00,000.00
    2026-04-03  Return R1                        -0.01                     against I2
    2026-04-04  Reversal Asha-N2                                    -0.01  Asha-N1 + R1 = 99,99,99,999.99
                Net                    99,99,99,999.99    99,99,99,999.99
                Due at 100%                               99,99,99,999.99

    Total for 2026-04: 2 shops, purchases 1,00,00,00,999.98, credit 99,99,99,999.99
    Slips: 3 taken, 0 entered again
    Every device holds these same documents, and the purchases match the shops' real trade.

    """
  with_tool(
    () => expect_printed(settle("{header}\n{rows}\n", "--slab 1000:100 --slab 0:0"), output)
  )
}

test "an option that's out of range is refused" with scenarios {
  options = each(
    "--devices 0",
    "--shops 0",
    "--days 0",
    "--loss 101",
    "--slab 100",
    "--slab 100:2 --slab 200:1",
    "--slab 100:1 --slab 100:2",
    "--offline -1",
    "--start 2026-02-30",
    "--start 9999-12-31",
    "--days 9223372036854775807",
  )
  with_tool(() => {
    result = run_command(options)
    expect result.exit_code == 2 and result.stdout == "" and result.stderr.starts_with("rebates: ")
  })
}

test "a slab that's spelled as no diary's amount could be is refused" with scenarios {
  slab = each("25.000:1", "1e3:1", "25000:.5")
  file = "{header}\n2026-04-02,Asha,order,Gupta,I1,30000\n"
  with_tool(() => expect_refused(settle(file, "--slab {slab}"), "--slab"))
}

test "--min-note is written like a diary's rupees" with scenarios {
  with_tool(() => {
    for amount in ["0.01", "75.5", "1000000000.00"] {
      expect run_command("--min-note {amount}").exit_code == 0
    }

    for amount in [
      "", "0", "0.00", "-5", "+5", ".5", "5.", "1e3", "1,000", "1.500", "99.999", "1000000000.01",
    ] {
      expect_refused(run_command("--min-note {amount}"), "--min-note")
      expect_refused(settle("{header}\n", "--min-note {amount}"), "--min-note")
    }

    expect run_command("--help").stdout.contains("--min-note RUPEES")
  })
}

test "a diary refuses the options that it would ignore, even at their defaults" with scenarios {
  file = "{header}\n2026-04-02,Asha,order,Gupta Stores,INV-1,30000\n"
  with_tool(() => {
    for option in ["--devices 4", "--shops 3", "--start 2026-04-01", "--days 30"] {
      expect_refused(settle(file, option), "--diary can't go with --devices")
      expect_refused(settle(file, "--simulate {option}"), "--diary can't go with --devices")
    }

    for option in [
      "--seed 1", "--offline 30", "--crashes 10", "--repeats 15", "--loss 0", "--delays 20",
    ] {
      expect_refused(settle(file, option), "--seed or a fault option")
      expect settle(file, "--simulate {option}").exit_code == 0
    }

    expect_refused(run_command("--simulate"), "--simulate needs --diary")
  })
}

test "any option but --slab is refused by name if it's given twice, even with the same value"
    with scenarios {
  with_tool(() => {
    for option in [
      "--seed 1", "--devices 4", "--shops 3", "--start 2026-04-01", "--days 30", "--min-note 100",
      "--offline 30", "--crashes 10", "--repeats 15", "--loss 10", "--delays 20",
    ] {
      twice = "{option} --slab 0:1 {option.replace(" ", "=")}"
      expect_refused(run_command(twice), "{option.cut(' ').0} was given twice")
    }

    for file in [header, "{header}\n2026-04-02,Asha,order,Gupta,I1,30000\n"] {
      expect_refused(settle(file, "--simulate --simulate"), "--simulate was given twice")
    }
  })
}

test "a second diary is refused, and isn't settled in place of the first" with scenarios {
  with_tool(() => {
    write_file("a.csv", "{header}\n2026-04-02,Asha,order,Gupta,I1,30000\n")
    write_file("b.csv", "{header}\n2026-05-10,Asha,order,Das,I3,60000\n")
    expect_refused(run_command("--diary a.csv --diary b.csv"), "--diary")
  })
}
