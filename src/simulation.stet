// Runs the devices through days of trade and faults, and then closes.
import random
import time
import ./device { Device }
import ./diary { Diary, Step }
import ./documents { DeviceId }
import ./network { Faults, Message, Network, happens }
import ./outcome { Mishaps, Outcome }
import ./plan { Plan }
import ./source { Contact }
import ./trade { Count, Trade, Visit }

const rounds_per_day = 3
const max_spell_days = 5

// A device and its circumstances.
type Node {
  device: Device,
  is_offline: Bool = false,
  spell_days: Int = 0,  // How many more days it stays online or offline.
  // It crashes in its first save from this stage of the day on, or else as the day ends.
  crash_stage: Int? = none,
}

type World {
  plan: Plan,
  rng: random.Rng,
  nodes: List<Node>,
  network: Network,
  today: time.Date,
  stage: Int = 0,  // This is 0 during the day's visits, and then counts its rounds.
  mishaps: Mishaps = Mishaps {},
}
  claim every node in @nodes { node.device.books.scheme == @plan.scheme }
  claim every method { @plan == old @plan and @nodes.size == old @nodes.size }

pub fn run(plan: Plan) -> Outcome {
  claim if succeeds { result.devices.size == plan.devices }
  claim if succeeds {
    every device in result.devices { device.books.scheme == plan.scheme }
  }

  // The trade that the closing check goes by has each of a diary's slips once.
  claim if succeeds and plan.source is :diary(diary, _) {
    result.visits == diary.entries.map(entry => entry.visit)
  }

  var world = World.new(plan)
  visits = match plan.source {
    :made_up(shops) => world.run_made_up(shops)
    :diary(diary, contact) => world.run_diary(diary, contact)
  }

  var devices = List<Device>()
  for node in take world.nodes { devices.push(node.device) }
  Outcome { devices, visits, traffic: world.network.traffic, mishaps: world.mishaps }
}

fn World.new(plan: Plan) -> World {
  World {
    plan,
    rng: random.stream(plan.seed, 1),
    nodes: List.filled_by(plan.devices, id => Node { device: Device.new(id, plan.scheme) }),
    network: Network.new(plan.faults, random.stream(plan.seed, 2)),
    today: plan.start,
  }
}

// Returns the slips that were taken.
fn World.run_made_up(edit self, shops: Count) -> List<Visit> {
  // Trade has its own generator, so that a seed gives the same trade whatever the faults are.
  var trade = Trade.new(@plan.devices, shops, random.stream(@plan.seed, 0))
  var visits = List<Visit>()
  while @today < @plan.closing {
    todays = trade.visits(@today)
    @run_day(todays)
    visits.append(todays)
  }

  @close(@plan.closing)
  visits
}

// Returns the slips that were taken, each once.
fn World.run_diary(edit self, diary: Diary, contact: Contact) -> List<Visit> {
  match contact {
    :meetings => @replay(diary.steps)
    :network => @simulate(diary.steps)
  }

  @mishaps.slips_entered_again += diary.repeats()
  diary.entries.map(entry => entry.visit)
}

// Nothing goes wrong, and devices are in touch only when their people meet or a month closes.
fn World.replay(edit self, steps: [Step]) {
  for month in steps.chunks_by(step => step.date.year_month()) { @replay_month(month) }
}

// It sees no later step, so adding months to a diary can't change a note that has been booked.
fn World.replay_month(edit self, steps: [Step]) {
  require not steps.is_empty()

  for step in steps {
    @today = step.date
    match step.action {
      :visit(visit) => @enter(visit)
      :meet(person, other) => {
        @hear(person, other)
        @hear(other, person)
      }
    }
  }

  @close(steps[steps.size - 1].closing_day())
}

fn World.hear(edit self, id: DeviceId, peer: DeviceId) {
  batch = @nodes[peer].device.answer(@nodes[id].device.request(peer))
  @nodes[id].device.receive(peer, batch, @today)
  @nodes[id].device.save()
}

// Runs every day, even one with no rows. The network takes the place of the meetings.
fn World.simulate(edit self, steps: [Step]) {
  var next = 0
  while @today < @plan.closing {
    var todays = List<Visit>()
    while steps.get(next) is some(step) and step.date == @today {
      if step.action is :visit(visit) { todays.push(visit) }
      next += 1
    }

    @run_day(todays)
  }

  @close(@plan.closing)
}

fn World.run_day(edit self, visits: [Visit]) {
  // A repeat leaves no trace on a device, so no test could tell if one were only counted.
  claim if succeeds {
    Device.enter.calls.size
      == visits.size + @mishaps.slips_entered_again - old @mishaps.slips_entered_again
  }

  @choose_faults()

  @stage = 0
  for visit in visits {
    @enter(visit)
    if happens(edit @rng, @plan.faults.repeats) {
      @mishaps.slips_entered_again += 1
      @enter(visit)
    }
  }

  for round in 1..=rounds_per_day {
    @stage = round
    @gossip()
  }

  for id in 0..@nodes.size {
    if @nodes[id].crash_stage is not none { @crash(id, 0) }
  }

  @today = @today.plus_days(1) else panic("the closing date is later")
}

fn World.choose_faults(edit self) {
  for edit node in @nodes {
    if node.spell_days == 0 {
      node.is_offline = happens(edit @rng, @plan.offline)
      node.spell_days = @rng.between(1, max_spell_days)
    }

    node.spell_days -= 1
    if node.is_offline { @mishaps.offline_days += 1 }

    is_due = happens(edit @rng, @plan.crashes)
    node.crash_stage = if is_due { @rng.between(0, rounds_per_day) } else { none }
  }
}

// After a crash the salesperson can't tell whether the slip was saved, and so enters it again.
fn World.enter(edit self, visit: Visit) {
  claim if succeeds {
    Device.enter.calls.size == 1 + @mishaps.slips_entered_again - old @mishaps.slips_entered_again
  }

  id = visit.person
  loop {
    @nodes[id].device.enter(visit.account, visit.slip, @today)
    if @save(id) is :saved { return }
    @mishaps.slips_entered_again += 1
  }
}

type SaveResult = saved | crashed

fn World.save(edit self, id: DeviceId) -> SaveResult {
  unsaved = @nodes[id].device.unsaved.size
  crashes = unsaved > 0 and @nodes[id].crash_stage is some(stage) and stage <= @stage
  if crashes {
    @crash(id, @rng.between(0, unsaved))
    @mishaps.crashes_in_saves += 1
  }

  @nodes[id].device.save()
  if crashes { :crashed } else { :saved }
}

fn World.crash(edit self, id: DeviceId, written: Size) {
  @nodes[id].crash_stage = none
  @nodes[id].device.crash(written, @today)
  @mishaps.crashes += 1
}

// One round, in which each device that's online asks one other for news.
fn World.gossip(edit self) {
  count = @nodes.size
  for id in 0..count {
    if count > 1 and not @nodes[id].is_offline {
      @ask(id, (id + @rng.between(1, count - 1)) % count)
    }
  }

  @end_round()
}

// The faults stop, though late messages still come. The devices reconcile and issue what's held
// back, so that they agree on the exact credit.
fn World.close(edit self, day: time.Date) {
  @today = day
  @network.faults = Faults {}
  for edit node in @nodes {
    node.is_offline = false
    node.crash_stage = none
  }

  @exchange_until_quiet()

  agreed = @records_saved()
  @release_petty_notes()
  if @records_saved() > agreed { @exchange_until_quiet() }
}

// Devices that agree all hold back the same notes. Only the first issues them, so none overlap.
fn World.release_petty_notes(edit self) {
  edit node = @nodes.get(0) else return
  for id in node.device.books.accounts.keys() { node.device.release(id, @today) }
  node.device.save()
}

// Everyone asks everyone until nothing is new. Nothing here limits the rounds. It ends because the
// devices run out of things to correct.
fn World.exchange_until_quiet(edit self) {
  loop {
    before = @records_saved()
    for id in 0..@nodes.size {
      for peer in 0..@nodes.size {
        if peer != id { @ask(id, peer) }
      }
    }

    @end_round()
    if @records_saved() == before and @network.is_empty() { return }
  }
}

fn World.records_saved(self) -> Int { @nodes.sum(node => node.device.disk.journal.size) }

fn World.ask(edit self, id: DeviceId, peer: DeviceId) {
  @network.send(Message { from: id, to: peer, body: :request(@nodes[id].device.request(peer)) })
  @deliver()
}

fn World.end_round(edit self) {
  @deliver()
  @network.next_round()
}

fn World.deliver(edit self) {
  while @network.next_due() is some(message) {
    if @nodes[message.to].is_offline { continue }

    match message.body {
      :request(request) => {
        batch = @nodes[message.to].device.answer(request)
        @network.send(Message { from: message.to, to: message.from, body: :batch(batch) })
      }
      :batch(batch) => {
        @nodes[message.to].device.receive(message.from, batch, @today)
        _ = @save(message.to)
      }
    }
  }
}
