import ./samples { sample_channel, sample_noise, sample_spans }

fn link_with(first: (Int, Size, Size), second: (Int, Size, Size)) -> Link {
  Link(sample_spans(4), [
    sample_channel("a", first.0, first.1, first.2),
    sample_channel("b", second.0, second.1, second.2),
  ])
}

test "a wavelength can be used again from the node where it exits" {
  link = link_with((1_550_000, 0, 2), (1_550_000, 2, 3))
  expect [0, 1, 2, 3].map(node => leaving(link.channels, node)) == [[0], [0], [1], []]
}

test "a shared wavelength is refused, with the first span that has both" {
  expect link_with((1_550_000, 2, 4), (1_550_000, 0, 3)) fails :shared_wavelength("a", "b", 3)
  expect link_with((1_550_120, 0, 4), (1_550_116, 1, 2)) fails :shared_wavelength("a", "b", 2)
  expect link_with((1_550_120, 0, 4), (1_550_130, 0, 4)).channels.size == 2
}

test "a route has to go forward, and stay on the link" {
  route = each((1, 1), (2, 1), (0, 5))
  expect link_with((1_550_000, 0, 4), (1_551_000, route.0, route.1)) fails :bad_route("b", 4)
}

test "a channel has to be on the curve of each amplifier that it passes" {
  expect link_with((1_550_000, 0, 4), (1_561_000, 1, 2)) fails :off_curve("b", "line", 2)
}

test "noise has to be on the curve of every span's amplifier, even one with no channels" {
  var spans = sample_spans(3)
  spans[2].amplifier.curve[1].nm = 1559.0
  expect Link(spans, [], sample_noise) fails :noise_off_curve("line", 3)
}
