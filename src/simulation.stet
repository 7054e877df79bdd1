// The world that the devices run in, where they enter slips, save, ask each other for news and
// close. Its two parts are the two ways to take it through a plan's trade.
part simulation/days, simulation/replay

import random
import time
import ./device { Device }
import ./diary { Diary, Step }
import ./documents { DeviceId }
import ./network { Faults, Message, Network, happens }
import ./outcome { Mishaps, Outcome }
import ./plan { Plan }
import ./source { Contact }
import ./trade { Count, Trade }
import ./visit { Visit }

// A device and its circumstances.
type Node {
  device: Device,
  is_offline: Bool = false,
  spell_days: Int = 0,  // How many more days it stays online or offline.
  // It crashes in its first save from this stage of the day on, or else as the day ends.
  crash_stage: Int? = none,
}

type World {
  plan: Plan,
  rng: random.Rng,
  nodes: List<Node>,
  network: Network,
  today: time.Date,
  stage: Int = 0,  // This is 0 during the day's visits, and then counts its rounds.
  mishaps: Mishaps = Mishaps {},
}
  claim every node in @nodes { node.device.books.scheme == @plan.scheme }
  claim every method { @plan == old @plan and @nodes.size == old @nodes.size }

pub fn run(plan: Plan) -> Outcome {
  claim if succeeds { result.devices.size == plan.devices }
  claim if succeeds {
    every device in result.devices { device.books.scheme == plan.scheme }
  }

  // The trade that the closing check goes by has each of a diary's slips once.
  claim if succeeds and plan.source is :diary(diary, _) {
    result.visits == diary.entries.map(entry => entry.visit)
  }

  var world = World.new(plan)
  visits = match plan.source {
    :made_up(shops) => world.run_made_up(shops)
    :diary(diary, contact) => world.run_diary(diary, contact)
  }

  var devices = List<Device>()
  for node in take world.nodes { devices.push(node.device) }
  Outcome { devices, visits, traffic: world.network.traffic, mishaps: world.mishaps }
}

fn World.new(plan: Plan) -> World {
  World {
    plan,
    rng: random.stream(plan.seed, 1),
    nodes: List.filled_by(plan.devices, id => Node { device: Device.new(id, plan.scheme) }),
    network: Network.new(plan.faults, random.stream(plan.seed, 2)),
    today: plan.start,
  }
}

// Returns the slips that were taken, each once.
fn World.run_diary(edit self, diary: Diary, contact: Contact) -> List<Visit> {
  match contact {
    :meetings => @replay(diary.steps)
    :network => @simulate(diary.steps)
  }

  @mishaps.slips_entered_again += diary.repeats()
  diary.entries.map(entry => entry.visit)
}

// After a crash the salesperson can't tell whether the slip was saved, and so enters it again.
fn World.enter(edit self, visit: Visit) {
  claim if succeeds {
    Device.enter.calls.size == 1 + @mishaps.slips_entered_again - old @mishaps.slips_entered_again
  }

  id = visit.person
  loop {
    @nodes[id].device.enter(visit.account, visit.slip, @today)
    if @save(id) is :saved { return }
    @mishaps.slips_entered_again += 1
  }
}

type SaveResult = saved | crashed

fn World.save(edit self, id: DeviceId) -> SaveResult {
  unsaved = @nodes[id].device.unsaved.size
  crashes = unsaved > 0 and @nodes[id].crash_stage is some(stage) and stage <= @stage
  if crashes {
    @crash(id, @rng.between(0, unsaved))
    @mishaps.crashes_in_saves += 1
  }

  @nodes[id].device.save()
  if crashes { :crashed } else { :saved }
}

fn World.crash(edit self, id: DeviceId, written: Size) {
  @nodes[id].crash_stage = none
  @nodes[id].device.crash(written, @today)
  @mishaps.crashes += 1
}

// The faults stop, though late messages still come. The devices reconcile and issue what's held
// back, so that they agree on the exact credit.
fn World.close(edit self, day: time.Date) {
  @today = day
  @network.faults = Faults {}
  for edit node in @nodes {
    node.is_offline = false
    node.crash_stage = none
  }

  @exchange_until_quiet()

  agreed = @records_saved()
  @release_petty_notes()
  if @records_saved() > agreed { @exchange_until_quiet() }
}

// Devices that agree all hold back the same notes. Only the first issues them, so none overlap.
fn World.release_petty_notes(edit self) {
  edit node = @nodes.get(0) else return
  waiting = node.device.books.accounts.filter_map((id, account) => if account.is_holding_back() {
    id
  } else {
    none
  })

  for id in waiting { node.device.release(id, @today) }
  node.device.save()
}

// Everyone asks everyone until nothing is new. Nothing here limits the rounds. It ends because the
// devices run out of things to correct.
fn World.exchange_until_quiet(edit self) {
  loop {
    before = @records_saved()
    for id in 0..@nodes.size {
      for peer in 0..@nodes.size {
        if peer != id { @ask(id, peer) }
      }
    }

    @end_round()
    if @records_saved() == before and @network.is_empty() { return }
  }
}

fn World.records_saved(self) -> Int { @nodes.sum(node => node.device.disk.journal.size) }

fn World.ask(edit self, id: DeviceId, peer: DeviceId) {
  @network.send(Message { from: id, to: peer, body: :request(@nodes[id].device.request(peer)) })
  @deliver()
}

fn World.end_round(edit self) {
  @deliver()
  @network.next_round()
}

fn World.deliver(edit self) {
  while @network.next_due() is some(message) {
    if @nodes[message.to].is_offline { continue }

    match message.body {
      :request(request) => {
        batch = @nodes[message.to].device.answer(request)
        @network.send(Message { from: message.to, to: message.from, body: :batch(batch) })
      }
      :batch(batch) => {
        @nodes[message.to].device.receive(message.from, batch, @today)
        _ = @save(message.to)
      }
    }
  }
}
