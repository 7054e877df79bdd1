// Days of trade on the simulated network, with its faults. The devices close only at the end.
part of simulation

const rounds_per_day = 3
const max_spell_days = 5

// Returns the slips that were taken.
fn World.run_made_up(edit self, shops: Count) -> List<Visit> {
  // Trade has its own generator, so that a seed gives the same trade whatever the faults are.
  var trade = Trade.new(@plan.devices, shops, random.stream(@plan.seed, 0))
  var visits = List<Visit>()
  while @today < @plan.closing {
    todays = trade.visits(@today)
    @run_day(todays)
    visits.append(todays)
  }

  @close(@plan.closing)
  visits
}

// Runs every day, even one with no rows. The network takes the place of the meetings.
fn World.simulate(edit self, steps: [Step]) {
  var next = 0
  while @today < @plan.closing {
    var todays = List<Visit>()
    while steps.get(next) is some(step) and step.date == @today {
      if step.action is :visit(visit) { todays.push(visit) }
      next += 1
    }

    @run_day(todays)
  }

  @close(@plan.closing)
}

fn World.run_day(edit self, visits: [Visit]) {
  // A repeat leaves no trace on a device, so no test could tell if one were only counted.
  claim if succeeds {
    Device.enter.calls.size
      == visits.size + @mishaps.slips_entered_again - old @mishaps.slips_entered_again
  }

  @choose_faults()

  @stage = 0
  for visit in visits {
    @enter(visit)
    if happens(edit @rng, @plan.faults.repeats) {
      @mishaps.slips_entered_again += 1
      @enter(visit)
    }
  }

  for round in 1..=rounds_per_day {
    @stage = round
    @gossip()
  }

  for id in 0..@nodes.size {
    if @nodes[id].crash_stage is not none { @crash(id, 0) }
  }

  @today = @today.plus_days(1) else panic("the closing date is later")
}

fn World.choose_faults(edit self) {
  for edit node in @nodes {
    if node.spell_days == 0 {
      node.is_offline = happens(edit @rng, @plan.offline)
      node.spell_days = @rng.between(1, max_spell_days)
    }

    node.spell_days -= 1
    if node.is_offline { @mishaps.offline_days += 1 }

    is_due = happens(edit @rng, @plan.crashes)
    node.crash_stage = if is_due { @rng.between(0, rounds_per_day) } else { none }
  }
}

// One round, in which each device that's online asks one other for news.
fn World.gossip(edit self) {
  count = @nodes.size
  for id in 0..count {
    if count > 1 and not @nodes[id].is_offline {
      @ask(id, (id + @rng.between(1, count - 1)) % count)
    }
  }

  @end_round()
}
