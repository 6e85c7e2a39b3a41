// A washing line is a taut string, which sags and bounces under whatever hangs from it.
import ./cloth { tick_seconds }
import ./plan { Span }
import ./space { Vector, mix }

pub const post_height = 2.3

const segments = 24

// Weights and the tension are in kilograms.
const tension = 50.0
const weight_per_meter = 0.25

// This is the inertia of one segment, and includes its share of the washing.
const inertia = 0.2

pub type Line { span: Span, nodes: List<Node> }
  claim @nodes.size == segments + 1

data Node { sag: F64 = 0.0, speed: F64 = 0.0, load: F64 = 0.0 }

pub fn Line.new(span: Span) -> Line { Line { span, nodes: List.filled(segments + 1, Node {}) } }

// Hangs a weight at x, for the next tick only.
pub fn Line.load(edit self, x: F64, weight: F64) {
  (node, share) = @segment_at(x)
  @nodes[node].load += weight * (1.0 - share)
  @nodes[node + 1].load += weight * share
}

pub fn Line.tick(edit self) {
  spacing = 2.0 * @span.reach / F64(segments)
  for node in 1..segments {
    bend = @nodes[node - 1].sag - 2.0 * @nodes[node].sag + @nodes[node + 1].sag
    force = tension * bend / spacing + weight_per_meter * spacing + @nodes[node].load
    @nodes[node].speed = 0.93 * @nodes[node].speed + force / inertia * tick_seconds
  }

  for edit node in @nodes {
    node.sag += node.speed * tick_seconds
    node.load = 0.0
  }
}

pub fn Line.point_at(self, x: F64) -> Vector {
  (node, share) = @segment_at(x)
  Vector { x, y: post_height - mix(@nodes[node].sag, @nodes[node + 1].sag, share), z: @span.depth }
}

// The line from post to post.
pub fn Line.points(self) -> List<Vector> {
  List.filled_by(
    segments + 1,
    node => @point_at(mix(-@span.reach, @span.reach, F64(node) / F64(segments))),
  )
}

// Returns the node to the left of x, and how far x is toward the next one.
fn Line.segment_at(self, x: F64) -> (Int, F64) {
  position = (x / @span.reach + 1.0) / 2.0 * F64(segments)
  node = position.floor().to_int_clamped(0, segments - 1)
  (node, position - F64(node))
}

test "a line sags as a loaded string should" {
  weight = each(0.0, 6.2)
  var line = Line(Span { depth: 0.0, reach: 4.0 })
  for _ in 0..600 {
    line.load(0.0, weight)
    line.tick()
  }

  // Its own weight w adds w L² / 8T in the middle, and a weight W there adds W L / 4T.
  sag = 0.25 * 64.0 / (8.0 * 50.0) + weight * 8.0 / (4.0 * 50.0)
  expect line.point_at(0.0).y.is_near(post_height - sag, 0.001)
  expect line.point_at(4.0).y == post_height
}
