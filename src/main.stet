import cli
import io
import time
import ./network { Faults, Percent }
import ./scheme { Scheme, Slab }
import ./simulation { Outcome, Plan }
import ./source { Source }
import ./statement { statement }
import ./trade { Count }

// Simulates salespeople's devices as they settle shops' rebates through offline days, repeats and
// crashes, and prints each shop's reconciled statement.
data Options {
  seed: Int = 1,  // the same seed and options give the same run
  devices: Count = 4,  // how many salespeople there are
  shops: Count = 3,  // how many shops they share
  start: time.Date = time.Date { year: 2026, month: 4, day: 1 },  // the first day of trade
  days: Count = 30,  // how many days of trade
  slabs: List<Slab>,  // a threshold and its rate, in place of 25000:1, 50000:2 and 100000:3.5
  offline: Percent = 30,  // percent of days that a device is offline
  crashes: Percent = 10,  // percent of days that a device crashes, in a save or at the day's end
  repeats: Percent = 15,  // percent of slips and messages that come twice
  loss: Percent = 10,  // percent of messages that are lost
  delays: Percent = 20,  // percent of messages that are late, by up to four days
}

Options is cli.Cli { slabs as "--slab RUPEES:PERCENT" }

fn scheme_from(slabs: [Slab]) -> Scheme {
  claim if succeeds and not slabs.is_empty() { is_permutation(result.slabs, slabs) }

  if slabs.is_empty() { return Scheme.standard() }

  Scheme.of(slabs.sorted_by(slab => slab.from))
    else fail cli.invalid("rebates", "each --slab needs its own threshold, and the rates must rise")
}

fn plan_from(options: Options) -> Plan {
  closing = options.start.plus_days(options.days)
    else fail cli.invalid("rebates", "the run has to close before the year 10000")
  Plan {
    seed: options.seed,
    devices: options.devices,
    source: :made_up(options.shops),
    scheme: scheme_from(options.slabs),
    start: options.start,
    closing,
    faults: Faults { loss: options.loss, delays: options.delays, repeats: options.repeats },
    offline: options.offline,
    crashes: options.crashes,
  }
}

fn summary(outcome: Outcome) -> Text {
  traffic = outcome.traffic
  mishaps = outcome.mishaps
  crashes = mishaps.crashes.with_noun("crash", "crashes")
  """
    Slips: {outcome.visits.size} taken, {mishaps.slips_entered_again} entered again
    Messages: {traffic.sent} sent, {traffic.lost} lost, {traffic.delayed} late, {traffic.repeated} repeated
    Devices: {mishaps.offline_days.with_noun("day", "days")} offline, {crashes}, {mishaps.crashes_in_saves.with_commas()} of them during a save
    Every device holds these same documents, and the purchases match the shops' real trade.

    """
}

fn print_report(outcome: Outcome, source: Source) {
  // A failure to write is never swallowed.
  claim if succeeds { io.with_stdout returned _ }

  accounts = outcome.accounts()
  io.with_stdout(add => {
    for id in accounts.keys().sorted() { add("{statement(id, accounts[id], source)}\n") }
    add(summary(outcome))
  })
}

// Prints the statements if the run reconciled, and returns the exit code.
fn conclude(outcome: Outcome, source: Source) -> u8 {
  if outcome.discrepancy() is some(found) { return io.report(1, "rebates: {found.message}") }

  print_report(outcome, source) catch e {
    return io.report(3, "rebates: the output is incomplete: {e}")
  }

  0
}

fn main() -> u8 {
  // Only a run that passed the closing check is printed.
  claim before print_report(outcome, _) {
    any Outcome.discrepancy(checked) returned found {
      identical(checked, outcome) and found is none
    }
  }

  // Its devices followed the slabs that the options gave.
  claim before print_report(outcome, _) {
    any cli.read<Options>(_, _, _, _, _) returned options {
      every device in outcome.devices { device.books.scheme == scheme_from(options.slabs) }
    }
  }

  claim never uses Stdout except [print_report, cli.read, cli.report]

  // Once the options are accepted, the exit code says how the run went.
  claim if not cli.report called {
    result == if print_report returned _ { 0 } else if print_report called { 3 } else { 1 }
  }

  plan = plan_from(cli.read<Options>("rebates")) catch e { return cli.report(e) }
  outcome = simulation.run(plan) catch refusal {
    return io.report(1, "rebates: a device refused a document, since {refusal.message}")
  }

  conclude(outcome, plan.source)
}
