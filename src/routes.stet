// The ways that a vehicle can travel over each line. A vehicle that's leaving a line has one bogie
// on the next, so a route goes on a little beyond both ends, by every way that the switches allow.
import ./geometry { Chain, Pose, Segment }
import ./layout { Joint, Layout }
import ./statement { Mistake }

// Each way has to be searched, and tiny loops can double their number again and again. This allows
// for five switches in a row under one vehicle, where real ones have room for two or three.
const max_ways = 32

// The line starts `offset` meters along the chain. The buffer stops are measured along it too, and
// are infinitely far where there are none.
pub data Route { line: Size, chain: Chain, offset: F64, buffer_behind: F64, buffer_ahead: F64 }

// A segment as it's traveled, and the joint that it leads to.
data Link { id: Size, segment: Segment, to: Joint }

pub type Network { links: Map<Joint, List<Link>> = Map(), buffers: Set<Joint> = Set() }

// Each route reaches at least `overrun` meters beyond its line and its run-on.
pub fn all_routes(layout: Layout, overrun: F64) -> List<Route> {
  network = Network(layout)
  var routes = List<Route>()
  for index, line in layout.lines {
    segments = line.chain.segments
    (first, last) = exits(layout, index)
    ways_in = network.walks(first, line.run_on.before + overrun) else fail too_many_ways(line.name)
    ways_out = network.walks(last, line.run_on.after + overrun) else fail too_many_ways(line.name)
    for before in ways_in {
      approach = before.segments.reversed().map(segment => segment.reversed())
      for after in ways_out {
        chain = Chain(approach + segments + after.segments)
        routes.push(Route {
          line: index,
          chain,
          offset: before.length,
          buffer_behind: before.length - before.to_buffer,
          buffer_ahead: before.length + line.chain.length() + after.to_buffer,
        })
      }
    }
  }

  routes
}

fn too_many_ways(name: Str) -> Mistake {
  message = "the switches within a vehicle's length of {name} lead more than {max_ways} ways"
  Mistake { line_number: none, message }
}

// Returns walks that are about to leave the line, by its start and by its end.
fn exits(layout: Layout, line: Size) -> (Walk, Walk) {
  segments = layout.lines[line].chain.segments
  last = segments[segments.size - 1]
  (
    Walk { joint: shared_joint(layout, line, 0), pose: segments[0].start.reversed() },
    Walk { joint: shared_joint(layout, line, segments.size), pose: last.end() },
  )
}

// A toe is a joint of two lines. It goes by its name in the line that has the switch.
fn shared_joint(layout: Layout, line_index: Size, index: Size) -> Joint {
  line = layout.lines[line_index]
  if index == 0 and line.start is :switch(toe) { return toe }
  if index == line.chain.segments.size and line.end is :switch(toe) { return toe }
  Joint { line: line_index, index }
}

pub fn Network.new(layout: Layout) -> Network {
  var network = Network {}, id: Size = 0
  for line_index, line in layout.lines {
    for index, segment in line.chain.segments {
      start = shared_joint(layout, line_index, index)
      end = shared_joint(layout, line_index, index + 1)
      network.links.get_or_insert(start, []).push(Link { id, segment, to: end })
      back = Link { id: id + 1, segment: segment.reversed(), to: start }
      network.links.get_or_insert(end, []).push(back)
      id += 2
    }

    if line.end is :buffer {
      network.buffers.add(Joint { line: line_index, index: line.chain.segments.size })
    }
  }

  network
}

// Some track that has been followed, and where that has led.
data Walk {
  joint: Joint,
  pose: Pose,
  segments: List<Segment> = [],
  length: F64 = 0.0,
  to_buffer: F64 = F64.infinity(),
}

fn Walk.then(self, segment: Segment, joint: Joint) -> Walk {
  Walk {
    joint,
    pose: segment.end(),
    segments: @segments + [segment],
    length: @length + segment.length,
  }
}

fn Network.onward(self, walk: Walk) -> List<Link> {
  forward = walk.pose.forward()
  @links[walk.joint].filter(link => link.segment.start.forward().dot(forward) > 0.0)
}

// Returns each way to go on for `length` meters or more, or none if there are too many. Where the
// rails end, a walk goes straight.
fn Network.walks(self, start: Walk, length: F64) -> List<Walk>? {
  claim if result is some(ways) { ways.size <= max_ways }

  var finished = List<Walk>(), pending: List<Walk> = [start]
  while pending.pop() is some(walk) {
    if finished.size == max_ways { return none }
    if walk.length >= length {
      finished.push(walk)
      continue
    }

    onward = @onward(walk)
    if onward.is_empty() {
      var off_rails = walk.then(Segment { start: walk.pose, length }, walk.joint)
      if @buffers.has(walk.joint) { off_rails.to_buffer = walk.length }
      finished.push(off_rails)
    }

    for link in onward { pending.push(walk.then(link.segment, link.to)) }
  }

  finished
}

// Returns how far the rails go on before a line and after it, up to `most`, if the switches are set
// for the nearest end.
pub fn Network.rails_beyond(self, layout: Layout, line: Size, most: F64) -> (F64, F64) {
  (first, last) = exits(layout, line)
  (@to_nearest_end(first, most), @to_nearest_end(last, most))
}

// The shortest walk always goes next, so no link has to be followed twice.
fn Network.to_nearest_end(self, start: Walk, most: F64) -> F64 {
  var pending: List<Walk> = [start], followed = Set<Size>()
  while pending.find_min_by(walk => walk.length) is some(shortest) {
    walk = pending.swap_remove(shortest)
    if walk.length >= most { break }
    onward = @onward(walk)
    if onward.is_empty() { return walk.length }
    for link in onward.filter(link => not followed.has(link.id)) {
      followed.add(link.id)
      length = walk.length + link.segment.length
      pending.push(Walk { joint: link.to, pose: link.segment.end(), length })
    }
  }

  most
}
