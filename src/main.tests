// The tests that need main's own names, and those of how it exits. command/ has the rest, by topic.
import system { FakeLog, FakeStdout }
import server/scenarios { run_command, start_command }
import ./command/helpers { add_up }
import ./network { Traffic }
import ./outcome { Mishaps }

// Runs the real main on a simulated machine.
pub fn with_tool(scene: fn()) { scenarios.run(main, autostart: false, scene) }

fn default_outcome() -> Outcome { simulation.run(plan_from(Options { slabs: [] })) }

test "every option reaches the simulation, and the summary reports that run" with scenarios {
  outcome = simulation.run(Plan {
    seed: 9,
    devices: 5,
    source: :made_up(2),
    scheme: Scheme.standard(),
    start: time.Date { year: 2027, month: 1, day: 20 },
    closing: time.Date { year: 2027, month: 2, day: 9 },
    faults: Faults { loss: 15, delays: 25, repeats: 35 },
    offline: 45,
    crashes: 55,
  })

  Traffic { sent, lost, delayed, repeated } = outcome.traffic
  Mishaps { offline_days, crashes, crashes_in_saves, slips_entered_again } = outcome.mishaps

  with_tool(() => {
    trade = "--seed 9 --devices 5 --shops 2 --start 2027-01-20 --days 20"
    result = run_command("{trade} --loss 15 --delays 25 --repeats 35 --offline 45 --crashes 55")
    expect result.stdout.lines().last_items(4) == [
      "Slips: {outcome.visits.size} taken, {slips_entered_again} entered again",
      "Messages: {sent} sent, {lost} lost, {delayed} late, {repeated} repeated",
      "Devices: {offline_days} days offline, {crashes} crashes, {crashes_in_saves} of them during a save",
      "Every device holds these same documents, and the purchases match the shops' real trade.",
    ]
    expect add_up(result.stdout).map(((title, _, _)) => title) == [
      "Shop 1, 2027-01, in rupees",
      "Shop 1, 2027-02, in rupees",
      "Shop 2, 2027-01, in rupees",
      "Shop 2, 2027-02, in rupees",
    ]
  })
}

test "a plan takes more devices than a list could hold, so that the run ends for lack of memory" {
  expect plan_from(Options { slabs: [], devices: 92337203685477580 }).devices == 92337203685477580
}

test "a minimum note reads back as it's written" (least: MinNote) {
  expect MinNote.read("{least}") == least
}

test "a run that didn't reconcile prints no statement, and exits with 1"
    with Stdout = FakeStdout.new(), Log = FakeLog.new() {
  var outcome = default_outcome()
  _ = outcome.visits.pop()
  expect conclude(outcome, :made_up(3)) == 1 and Stdout.out.is_empty()
  expect Log.lines == ["rebates: the purchases aren't what the shops really bought"]
}

test "output that can't be written exits with 3"
    with Stdout = FakeStdout { lost: true }, Log = FakeLog.new() {
  expect conclude(default_outcome(), :made_up(3)) == 3
  expect Log.lines is [line] and line.starts_with("rebates: the output is incomplete: ")
}

test "a reader that goes away ends the tool with 141" with scenarios {
  with_tool(() => {
    process = start_command("")
    process.close_output()
    expect process.wait_for_exit(1m) == 141
  })
}
