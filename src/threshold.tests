expect Band.all.size == band_count
expect always_unstable.band() == :always_unstable
expect always_stable.band() == :always_stable
expect unknown.band() == :unknown

test "a rainfall on the edge between two bands is in the more urgent one" {
  edges: [F32; 6] = [0.0, 10.0, 25.0, 50.0, 100.0, 200.0]
  for position, edge in edges {
    expect Threshold { rain: edge }.band() == Band.all[position]
    expect Threshold { rain: edge.nextafter(1000.0) }.band() == Band.all[position + 1]
    for rain in [edge, edge.nextafter(1000.0)] {
      expect Threshold { rain }.band_number() == Threshold { rain }.band().number()
    }
  }
}
