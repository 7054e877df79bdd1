// These tests run the real main on a simulated machine.
import system { FakeLog, FakeStdout }
import server/scenarios { run_command, start_command }
import ./model { rebate_due, standard_slabs }
import ./network { Traffic }
import ./samples { Rung, rising_slabs }
import ./scheme { Rate }
import ./simulation { Mishaps }

fn with_tool(scene: fn()) { scenarios.run(main, autostart: false, scene) }

fn paise(word: Str) -> Int {
  word.replace(",", "").replace(".", "").to_int() else panic("{word} isn't an amount")
}

// Each statement's title, purchases and net credit, found by adding up its printed rows.
fn add_up(output: Str) -> List<(Text, Int, Int)> {
  var totals = List<(Text, Int, Int)>(), title = "", purchases = 0, credit = 0
  for line in output.lines() {
    match line.words().list() {
      ["Shop", ..] => {
        title = line
        purchases = 0
        credit = 0
      }
      [_, "Order" | "Return", _, amount] => purchases += paise(amount)
      [_, "Credit", "note", _, amount, ..] => credit += paise(amount)
      [_, "Reversal", _, amount, ..] | ["offset", "of", _, amount] => credit += paise(amount)
      ["Net", net_purchases, net_credit] => {
        expect paise(net_purchases) == purchases and paise(net_credit) == credit
        totals.push((title, purchases, credit))
      }
      ["Due", "at", _, amount] => expect paise(amount) == credit
      else => {}
    }
  }

  totals
}

test "the printed rows add up to the rebate due, which no fault changes" (seed: u16)
    with scenarios {
  with_tool(() => {
    run = "--seed {seed} --start 2026-12-10"
    calm = run_command("{run} --offline 0 --crashes 0 --repeats 0 --loss 0 --delays 0")
    rough = run_command("{run} --offline 60 --crashes 60 --repeats 60 --loss 30 --delays 60")
    expect calm.exit_code == 0 and rough.exit_code == 0

    totals = add_up(rough.stdout)
    expect not totals.is_empty() and totals == add_up(calm.stdout)
    for (_, purchases, credit) in totals { expect credit == rebate_due(standard_slabs, purchases) }
  })
}

test "slabs replace the standard scheme, and can come in any order" with scenarios {
  with_tool(() => {
    totals = add_up(run_command("--slab 50000:10 --slab 0:0.25").stdout)
    expect totals.map(((_, purchases, credit)) => (purchases, credit))
      == [(43_151_89, 107_87), (57_248_57, 5_724_85), (78_398_79, 7_839_87)]
  })
}

test "any slabs give the rebate that they promise, through crashes too" (
  seed: u16,
  first: (Rung, Rate),
  others: List<(Rung, Rate)>,
) with scenarios {
  slabs = rising_slabs([first] + others).reversed()
  options =
    slabs.map(slab => "--slab {slab.from / 100}:{slab.rate / 100}.{(slab.rate % 100).zero_pad(2)}")
  with_tool(() => {
    result = run_command("--seed {seed} --crashes 60 {options.join(" ")}")
    totals = add_up(result.stdout)
    expect result.exit_code == 0 and not totals.is_empty()
    for (_, purchases, credit) in totals { expect credit == rebate_due(slabs, purchases) }
  })
}

test "every option reaches the simulation, and the summary reports that run" with scenarios {
  outcome = simulation.run(Plan {
    seed: 9,
    devices: 5,
    source: :made_up(2),
    scheme: Scheme.standard(),
    start: time.Date { year: 2027, month: 1, day: 20 },
    closing: time.Date { year: 2027, month: 2, day: 9 },
    faults: Faults { loss: 15, delays: 25, repeats: 35 },
    offline: 45,
    crashes: 55,
  })

  Traffic { sent, lost, delayed, repeated } = outcome.traffic
  Mishaps { offline_days, crashes, crashes_in_saves, slips_entered_again } = outcome.mishaps

  with_tool(() => {
    trade = "--seed 9 --devices 5 --shops 2 --start 2027-01-20 --days 20"
    result = run_command("{trade} --loss 15 --delays 25 --repeats 35 --offline 45 --crashes 55")
    expect result.stdout.lines().last_items(4) == [
      "Slips: {outcome.visits.size} taken, {slips_entered_again} entered again",
      "Messages: {sent} sent, {lost} lost, {delayed} late, {repeated} repeated",
      "Devices: {offline_days} days offline, {crashes} crashes, {crashes_in_saves} of them during a save",
      "Every device holds these same documents, and the purchases match the shops' real trade.",
    ]
    expect add_up(result.stdout).map(((title, _, _)) => title) == [
      "Shop 1, 2027-01, in rupees",
      "Shop 1, 2027-02, in rupees",
      "Shop 2, 2027-01, in rupees",
      "Shop 2, 2027-02, in rupees",
    ]
  })
}

test "with --crashes 100, a busy device crashes every day, even if it has nobody to merge with"
    with scenarios {
  devices = each("--devices 1 --days 20", "--devices 2 --days 10 --offline 100")
  with_tool(() => {
    result = run_command("{devices} --shops 100 --crashes 100")
    expect result.exit_code == 0 and result.stdout.contains(" offline, 20 crashes")
  })
}

test "a seed repeats its run" with scenarios {
  with_tool(() => {
    expect run_command("--seed 7") == run_command("--seed 7")
    expect run_command("--seed 7") != run_command("--seed 8")
  })
}

test "an option that's out of range is refused" with scenarios {
  options = each(
    "--devices 0",
    "--shops 0",
    "--days 0",
    "--loss 101",
    "--slab 100",
    "--slab 100:2 --slab 200:1",
    "--slab 100:1 --slab 100:2",
    "--offline -1",
    "--start 2026-02-30",
    "--start 9999-12-31",
    "--days 9223372036854775807",
  )
  with_tool(() => {
    result = run_command(options)
    expect result.exit_code == 2 and result.stdout == "" and result.stderr.starts_with("rebates: ")
  })
}

test "a reader that goes away ends the tool with 141" with scenarios {
  with_tool(() => {
    process = start_command("")
    process.close_output()
    expect process.wait_for_exit(1m) == 141
  })
}

fn default_outcome() -> Outcome { simulation.run(plan_from(Options { slabs: [] })) }

test "a run that didn't reconcile prints no statement, and exits with 1"
    with Stdout = FakeStdout.new(), Log = FakeLog.new() {
  var outcome = default_outcome()
  _ = outcome.visits.pop()
  expect conclude(outcome, :made_up(3)) == 1 and Stdout.out.is_empty()
  expect Log.lines == ["rebates: the purchases aren't what the shops really bought"]
}

test "output that can't be written exits with 3"
    with Stdout = FakeStdout { lost: true }, Log = FakeLog.new() {
  expect conclude(default_outcome(), :made_up(3)) == 3
  expect Log.lines is [line] and line.starts_with("rebates: the output is incomplete: ")
}
