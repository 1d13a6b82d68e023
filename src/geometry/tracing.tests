import ./segment { Segment }
import ./shapes { at, path, square }

// For each walk, how many edges each of its rings has.
fn ring_sizes(lines: [Segment]) -> List<List<Int>> {
  trace_walks(Network(lines, 0)).walks
    .map(walk => walk.rings.map(ring => Int(ring.size)).sorted())
    .sorted()
}

fn faults_of(lines: [Segment]) -> List<Fault> {
  network = Network(lines, 0)
  loose_faults(network, trace_walks(network).loose)
}

test "a shared boundary is in the rings on both of its sides" {
  expect ring_sizes(square(0, 0, 9) + path([(0, 0), (9, 9)])) == [[3], [3], [4]]
}

test "a walk that comes to a node twice is cut into rings there" {
  expect ring_sizes(square(0, 0, 9) + path([(0, 0), (5, 2), (2, 5), (0, 0)])) == [[3], [3, 4], [4]]
}

test "a line that leads nowhere is reported at its free ends" {
  lines = square(0, 0, 9) + path([(0, 0), (2, 3), (4, 3)])
  expect ring_sizes(lines) == [[4], [4]]
  expect faults_of(lines) == [:loose_end(5, at(4, 3))]
  expect faults_of(path([(0, 0), (2, 3), (4, 3)]))
    == [:loose_end(0, at(0, 0)), :loose_end(1, at(4, 3))]
}

test "a line from a boundary to an island is reported once" {
  lines = square(0, 0, 9) + square(4, 4, 2) + path([(0, 0), (2, 3), (4, 4)])
  expect ring_sizes(lines) == [[4], [4], [4, 4]]
  expect faults_of(lines) == [:bridge(8)]
}

test "a line that's loose because of a crossing isn't reported again" {
  expect faults_of(square(0, 0, 9) + path([(5, 5), (5, 20)])) == []
}
