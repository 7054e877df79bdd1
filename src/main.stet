import cli
import io
import time
import ./diary_file { BadRow, parse_diary }
import ./money { Amount, parse_amount, rupees }
import ./network { Faults, Percent }
import ./outcome { Outcome }
import ./plan { Plan }
import ./scheme { Scheme, Slab }
import ./simulation
import ./source { Source }
import ./statement { month_totals, statement }
import ./trade { Count }

// Simulates salespeople's devices as they settle shops' rebates through offline days, repeats and
// crashes, or replays a diary of real trade, and prints each shop's reconciled statement.
data Options {
  seed: Int? = none,  // the same seed and options give the same run (1 by default)
  devices: Count? = none,  // how many salespeople there are (4 by default)
  shops: Count? = none,  // how many shops they share (3 by default)
  start: time.Date? = none,  // the first day of trade (2026-04-01 by default)
  days: Count? = none,  // how many days of trade (30 by default)
  slabs: List<Slab>,  // a threshold and its rate, in place of 25000:1, 50000:2 and 100000:3.5
  // hold back a note for less than this, until it grows or the devices close (none by default)
  min_note: MinNote? = none,
  offline: Percent? = none,  // percent of days that a device is offline (30 by default)
  // percent of days that a device crashes, in a save or at the day's end (10 by default)
  crashes: Percent? = none,
  repeats: Percent? = none,  // percent of slips and messages that come twice (15 by default)
  loss: Percent? = none,  // percent of messages that are lost (10 by default)
  delays: Percent? = none,  // percent of messages that are late, by up to four days (20 by default)
  // settle the real trade in this CSV, of date,person,event,subject,number,rupees
  diary: cli.File? = none,
  simulate: Bool = false,  // run the diary on the simulated network, in place of its meetings
}

Options is cli.Cli {
  slabs as "--slab RUPEES:PERCENT", min_note as "--min-note RUPEES"
}

data MinNote { amount: Amount }

MinNote is Shown {
  fn text(self) -> Text { rupees(@amount).replace(",", "") }
}

MinNote is FromText {
  misfit = "must be rupees above zero and at most 100 crore, with up to two decimals and no commas"

  fn read(text: Str) -> MinNote? { MinNote { amount: try parse_amount(text) } }
}

fn read_options() -> Options {
  options = cli.read<Options>("rebates", reject_repeats: true)

  // `reject_repeats` leaves out flags. As a List<Bool>, the help would say that it can be repeated.
  if Env.args().count(arg => arg == "--simulate") > 1 {
    fail cli.invalid("rebates", "--simulate was given twice")
  }

  options
}

// Refuses an option that the run would ignore.
fn Options.check_combination(self) {
  if @diary is none {
    if @simulate { fail cli.invalid("rebates", "--simulate needs --diary") }
    return
  }

  if @start is not none or [@devices, @shops, @days].any(count => count is not none) {
    fail cli.invalid("rebates", "--diary can't go with --devices, --shops, --start or --days")
  }

  chances = [@offline, @crashes, @repeats, @loss, @delays]
  if not @simulate and (@seed is not none or chances.any(chance => chance is not none)) {
    fail cli.invalid("rebates", "--diary needs --simulate to go with --seed or a fault option")
  }
}

fn scheme_from_options(options: Options) -> Scheme {
  claim if succeeds and not options.slabs.is_empty() { is_permutation(result.slabs, options.slabs) }
  claim if succeeds { result.min_note == (options.min_note?.amount else 1) }

  var scheme = scheme_from_slabs(options.slabs)
  if options.min_note is some(least) { scheme.min_note = least.amount }
  scheme
}

fn scheme_from_slabs(slabs: [Slab]) -> Scheme {
  if slabs.is_empty() { return Scheme.standard() }

  Scheme.of(slabs.sorted_by(slab => slab.from))
    else fail cli.invalid("rebates", "each --slab needs its own threshold, and the rates must rise")
}

fn plan_from(options: Options) -> Plan {
  options.check_combination()
  file = options.diary else return with_faults(made_up_plan(options), options)
  scheme = scheme_from_options(options)
  diary = parse_diary(io.read(file.path()))
  if not options.simulate { return Plan.of_diary(diary, scheme) }

  with_faults(Plan.of_diary(diary, scheme, :network), options)
}

fn made_up_plan(options: Options) -> Plan {
  start = options.start else time.Date { year: 2026, month: 4, day: 1 }
  closing = start.plus_days(options.days else 30)
    else fail cli.invalid("rebates", "the run has to close before the year 10000")
  Plan {
    devices: options.devices else 4,
    source: :made_up(options.shops else 3),
    scheme: scheme_from_options(options),
    start,
    closing,
  }
}

fn with_faults(take plan: Plan, options: Options) -> Plan {
  Plan {
    ..plan,
    seed: options.seed else 1,
    faults: Faults {
      loss: options.loss else 10,
      delays: options.delays else 20,
      repeats: options.repeats else 15,
    },
    offline: options.offline else 30,
    crashes: options.crashes else 10,
  }
}

fn summary(outcome: Outcome, source: Source) -> Text {
  traffic = outcome.traffic
  mishaps = outcome.mishaps
  var lines = if source is :diary(_, _) { month_totals(outcome.accounts()) } else { List<Text>() }
  lines.push("Slips: {outcome.visits.size} taken, {mishaps.slips_entered_again} entered again")
  if source is :made_up(_) | :diary(_, :network) {
    crashes = mishaps.crashes.with_noun("crash", "crashes")
    lines.append([
      "Messages: {traffic.sent} sent, {traffic.lost} lost, {traffic.delayed} late, {traffic.repeated} repeated",
      "Devices: {mishaps.offline_days.with_noun("day", "days")} offline, {crashes}, {mishaps.crashes_in_saves.with_commas()} of them during a save",
    ])
  }

  lines.push(
    "Every device holds these same documents, and the purchases match the shops' real trade."
  )
  "{lines.join("\n")}\n"
}

fn print_report(outcome: Outcome, source: Source) {
  // A failure to write is never swallowed.
  claim if succeeds { io.with_stdout returned _ }

  accounts = outcome.accounts()
  var ids = accounts.keys().sorted()
  if source is :diary(_, _) { ids.sort_by(id => source.shop_name(id.shop)) }

  io.with_stdout(add => {
    for id in ids { add("{statement(id, accounts[id], source)}\n") }
    add(summary(outcome, source))
  })
}

// Prints the statements if the run reconciled, and returns the exit code.
fn conclude(outcome: Outcome, source: Source) -> u8 {
  if outcome.discrepancy() is some(found) { return io.report(1, "rebates: {found.message}") }

  print_report(outcome, source) catch e {
    return io.report(3, "rebates: the output is incomplete: {e}")
  }

  0
}

fn main() -> u8 {
  // Only a run that passed the closing check is printed.
  claim before print_report(outcome, _) {
    any Outcome.discrepancy(checked) returned found {
      identical(checked, outcome) and found is none
    }
  }

  // Its devices followed the slabs and the minimum note that the options gave.
  claim before print_report(outcome, _) {
    any cli.read<Options>(_, _, _, _, _) returned options {
      every device in outcome.devices { device.books.scheme == scheme_from_options(options) }
    }
  }

  claim never uses Stdout except [print_report, cli.read, cli.report]

  // Once the options and any diary are accepted, the exit code says how the run went.
  claim if plan_from returned _ {
    result == if print_report returned _ { 0 } else if print_report called { 3 } else { 1 }
  }

  // Otherwise no statement is printed, and it's 2 for a diary that's refused.
  claim before print_report(_, _) { plan_from returned _ }
  claim plan_from returned _ or cli.report called or (io.read called and result == 2)

  plan = plan_from(read_options()) catch e {
    return match e {
      cli.Error(mistake) => cli.report(mistake)
      io.Error(reason) => io.report(2, "rebates: the diary can't be read: {reason}")
      BadRow(bad) => io.report(2, "rebates: line {bad.line} of the diary: {bad.reason}")
    }
  }

  outcome = simulation.run(plan) catch refusal {
    return io.report(1, "rebates: a device refused a document, since {refusal.message}")
  }

  conclude(outcome, plan.source)
}
