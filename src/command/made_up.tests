// Runs of made-up trade.
import server/scenarios { run_command }
import ../main { with_tool }
import ../model { rebate_due, standard_slabs }
import ./helpers { add_up, expect_printed }

test "the printed rows add up to the rebate due, which no fault changes" (seed: u16)
    with scenarios {
  with_tool(() => {
    run = "--seed {seed} --start 2026-12-10"
    calm = run_command("{run} --offline 0 --crashes 0 --repeats 0 --loss 0 --delays 0")
    rough = run_command("{run} --offline 60 --crashes 60 --repeats 60 --loss 30 --delays 60")
    expect calm.exit_code == 0 and rough.exit_code == 0

    totals = add_up(rough.stdout)
    expect not totals.is_empty() and totals == add_up(calm.stdout)
    for (_, purchases, credit) in totals { expect credit == rebate_due(standard_slabs, purchases) }
  })
}

test "with --crashes 100, a busy device crashes every day, even if it has nobody to merge with"
    with scenarios {
  devices = each("--devices 1 --days 20", "--devices 2 --days 10 --offline 100")
  with_tool(() => {
    result = run_command("{devices} --shops 100 --crashes 100")
    expect result.exit_code == 0 and result.stdout.contains(" offline, 20 crashes")
  })
}

test "a seed repeats its run" with scenarios {
  with_tool(() => {
    expect run_command("--seed 7") == run_command("--seed 7")
    expect run_command("--seed 7") != run_command("--seed 8")
  })
}

test "a seed gives the same statements and counts, through every kind of fault" with scenarios {
  output = """
    Shop 1, 2026-04, in rupees
    Date        Document            Purchases   Credit  Evidence
    2026-04-20  Order D3-S1         23,346.51
    2026-04-24  Order D3-S2         12,768.56
    2026-04-24  Credit note D2-N1               361.15  D3-S1 + D3-S2 = 36,115.07
    2026-04-24  Credit note D3-N1               361.15  D3-S1 + D3-S2 = 36,115.07
                  offset of D3-N1              -361.15
    2026-04-26  Order D2-S1         16,994.91
    2026-04-26  Credit note D2-N2               701.04  D2-N1 + D2-S1 = 53,109.98
    2026-04-27  Return D3-S3       -16,854.20
    2026-04-27  Credit note D1-N1               701.04  D2-N1 + D2-S1 = 53,109.98
                  offset of D1-N1              -701.04
    2026-04-27  Reversal D3-N2                 -699.64  D2-N2 + D3-S3 = 36,255.78
    2026-04-28  Reversal D1-N2                 -699.64  D2-N2 + D3-S3 = 36,255.78
                  offset of D1-N2               699.64
                Net                 36,255.78   362.55
                Due at 1%                       362.55

    Shop 1, 2026-05, in rupees
    Date        Document       Purchases  Credit  Evidence
    2026-05-01  Order D1-S1    23,458.61
    2026-05-02  Return D2-S2  -23,291.39
    2026-05-03  Order D2-S3    19,346.93
                Net            19,514.15    0.00
                Due at 0%                   0.00

    Slips: 7 taken, 3 entered again
    Messages: 325 sent, 55 lost, 45 late, 49 repeated
    Devices: 28 days offline, 44 crashes, 8 of them during a save
    Every device holds these same documents, and the purchases match the shops' real trade.

    """
  trade = "--seed 8 --devices 3 --shops 1 --start 2026-04-10 --days 25"
  faults = "--offline 50 --crashes 40 --repeats 30 --loss 20 --delays 30"
  with_tool(() => expect_printed(run_command("{trade} {faults}"), output))
}
