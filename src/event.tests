import ./samples { sample_channel }

fn fates(event: Event, channel: Channel) -> List<Fate> {
  [3, 4, 5].map(node => event.fate(0, channel, node))
}

const lit = sample_channel("a", 1_550_000, 2, 5)
const spare = Channel { ..lit, is_dark: true }

test "a cut span loses a channel from there on, and only if it's on its route" {
  expect fates(Event { name: "e", cut_spans: [4] }, lit) == [:survives, :lost, :lost]
  expect fates(Event { name: "e", cut_spans: [3] }, lit) == [:lost, :lost, :lost]
  expect fates(Event { name: "e", cut_spans: [2, 6] }, lit) == [:survives, :survives, :survives]
}

test "an added channel was dark before, and gets no further than a cut span" {
  event = Event { name: "e", add: [0], cut_spans: [5] }
  expect fates(event, each(lit, spare)) == [:added, :added, :dark]
}

test "a cut transmitter loses its channel, and a spare stays dark" {
  expect fates(Event { name: "e", cut: [0] }, lit) == [:lost, :lost, :lost]
  expect fates(Event { name: "e", cut: [0] }, spare) == [:dark, :dark, :dark]
  expect fates(Event { name: "e", cut: [1] }, spare) == [:dark, :dark, :dark]
}

test "an event starts where a transmitter changes or a span is cut" {
  expect Event { name: "e", cut: [0], cut_spans: [5, 3] }.origins([lit]) == [2, 4]
  expect Event { name: "e", cut: [0] }.origins([spare]) == []
}
