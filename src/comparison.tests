import ./samples { deadlock, on_ring }

fn findings_of(events: Str) -> List<Finding> { audit.audit(on_ring(events)).findings }

test "a leak that grows is the same finding, and another kind on its channel is a new one" {
  changes = compare(findings_of("a send, spur send"), findings_of("spur send 2, spur send"))
  expect changes.gone.map(subject) == [Subject { kind: :leak, channels: ["a"] }]
  expect changes.new.map(subject) == [Subject { kind: :imbalance, channels: ["spur"] }]
  expect changes.remaining.map(pair => (pair.before.count, pair.after.count))
    == [(some(1), some(2))]
}

test "a cycle is the same however the log lists its channels and events" {
  var shuffled = on_ring("c send, c wait a, b send, a send, a wait b, b wait c")
  shuffled.channels.reverse()
  changes = compare(findings_of(deadlock), audit.audit(shuffled).findings)
  expect changes.new.is_empty() and changes.gone.is_empty() and changes.remaining.size == 4
}
