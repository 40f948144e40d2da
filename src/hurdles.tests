import ./plain_graph
import ./samples { handmade, nested_train, random_train }

fn agrees_with_plain(train: Train) -> Bool {
  found = find(train)
  plain_graph.Graph(train).hurdles == List.filled_by(found.count, index => {
    plain_graph.Hurdle { gap: found.gap(index), is_super: found.supers.has(found.gap(index)) }
  })
}

test "each hurdle and superhurdle is where the plain graph has it" {
  for example in handmade() { expect agrees_with_plain(example.train) }
  for seed in 0..3000 {
    expect agrees_with_plain(nested_train(seed, seed % 12))
    expect agrees_with_plain(random_train(seed, 1 + seed % 12, 0.05))
  }
}
