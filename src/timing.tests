import ./samples { sample_link, sample_spans }

test "a change further upstream reaches a node later, by its time in the fiber" {
  spans = sample_spans(4).map(span => Span { ..span, km: 100.0 })
  link = Link(spans, sample_link(4).channels)
  timing = Timing(link, Event { name: "e", cut: [1], cut_spans: [3], ramp_us: 5.0 }, 1.0)
  expect List.filled_by(5, node => timing.clock_offset_us(node).round_to(9))
    == [-980.0, -490.3, -0.6, 489.1, 978.8]
  expect [0, 2, 3].map(node => timing.first_change_us(node)?.round_to(9)) == [none, 980.0, 0.6]
  expect timing.last_change_us() == 985.0
}
