// A diary, replayed as it was written. Nothing goes wrong, and devices are in touch only when their
// people meet or a month closes.
part of simulation

fn World.replay(edit self, steps: [Step]) {
  for month in steps.chunks_by(step => step.date.year_month()) { @replay_month(month) }
}

// It sees no later step, so adding months to a diary can't change a note that has been booked.
fn World.replay_month(edit self, steps: [Step]) {
  require not steps.is_empty()

  for step in steps {
    @today = step.date
    match step.action {
      :visit(visit) => @enter(visit)
      :meet(person, other) => {
        @hear(person, other)
        @hear(other, person)
      }
    }
  }

  @close(steps[steps.size - 1].closing_day())
}

fn World.hear(edit self, id: DeviceId, peer: DeviceId) {
  batch = @nodes[peer].device.answer(@nodes[id].device.request(peer))
  @nodes[id].device.receive(peer, batch, @today)
  @nodes[id].device.save()
}
