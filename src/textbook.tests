// A slow model of the breakpoint graph that follows the published definitions word for word. It
// calls nothing of the program's.

// Writes +x as 2x - 1, 2x and -x as 2x, 2x - 1, between 0 and 2n + 1.
fn doubled(row: [i32]) -> List<Int> {
  var labels: List<Int> = [0]
  for carriage in row {
    x = Int(carriage)
    labels.extend(if x > 0 { [2 * x - 1, 2 * x] } else { [-2 * x, -2 * x - 1] })
  }

  labels + [2 * row.size + 1]
}

// The positions of the labels 2k and 2k + 1, which the papers call a gray edge.
data Edge { left: Int, right: Int }

fn gray_edges(row: [i32]) -> List<Edge> {
  labels = doubled(row)
  List.filled_by(row.size + 1, k => {
    a = labels.find(2 * k) else panic("a label is missing")
    b = labels.find(2 * k + 1) else panic("a label is missing")
    Edge { left: min(a, b), right: max(a, b) }
  })
}

// Groups the edges that are linked, directly or through others.
fn connected(edges: [Edge], are_linked: fn(Edge, Edge) -> Bool) -> List<List<Edge>> {
  var groups = List<List<Edge>>()
  for edge in edges {
    var joined: List<Edge> = [edge], others = List<List<Edge>>()
    for group in groups {
      if group.any(other => are_linked(edge, other)) {
        joined.extend(group)
      } else {
        others.push(group)
      }
    }

    groups = others + [joined]
  }

  groups
}

// A black edge joins the positions 2i and 2i + 1.
fn share_black_edge(a: Edge, b: Edge) -> Bool {
  [a.left, a.right].any(p => [b.left, b.right].any(q => p / 2 == q / 2))
}

pub fn cycle_count(row: [i32]) -> Int {
  connected(gray_edges(row), (a, b) => share_black_edge(a, b)).size
}

fn Edge.crosses(self, other: Edge) -> Bool {
  @left < other.left < @right < other.right or other.left < @left < other.right < @right
}

fn Edge.contains(self, component: [Edge]) -> Bool {
  component.all(edge => @left < edge.left and edge.right < @right)
}

// The components of the overlap graph that have no oriented edge, apart from lone edges.
fn unoriented_components(row: [i32]) -> List<List<Edge>> {
  connected(gray_edges(row), (a, b) => a.crosses(b))
    .filter(edges => edges.size > 1 and edges.all(edge => (edge.right - edge.left) % 2 == 1))
}

// A hurdle is an unoriented component that doesn't separate two others.
fn is_hurdle(component: [Edge], unoriented: [List<Edge>]) -> Bool {
  others = unoriented.filter(other => other != component)
  not component.any(edge => {
    others.any(other => edge.contains(other)) and others.any(other => not edge.contains(other))
  })
}

// A superhurdle is a hurdle whose removal turns a nonhurdle into a hurdle.
fn is_superhurdle(hurdle: [Edge], unoriented: [List<Edge>]) -> Bool {
  others = unoriented.filter(other => other != hurdle)
  others.any(other => not is_hurdle(other, unoriented) and is_hurdle(other, others))
}

// Returns the number of hurdles, and how many of them are superhurdles.
pub fn hurdle_counts(row: [i32]) -> (Int, Int) {
  unoriented = unoriented_components(row)
  hurdles = unoriented.filter(component => is_hurdle(component, unoriented))
  (hurdles.size, hurdles.count(hurdle => is_superhurdle(hurdle, unoriented)))
}
