// Splits each border of the land into dividers wherever a rim meets it, and counts the disks that
// cover each.

part of arrangement

// A point on a border's line, which is one of its two nodes or a place where a rim meets it.
data Post { landmark: Landmark, position: Position }
type Landmark = node(Int) | rim(Int, Contact)

// The borders are split before any rim is, and tell the rims which vertices they meet at. So a node
// is the vertex with the same index, whatever passes through it.
fn Arrangement.add_borders(edit self, land: Land, edit marks_by_rim: [List<Mark>]) {
  @nodes = land.nodes
  @borders = land.borders
  for index, node in land.nodes {
    @vertices.push(Vertex { place: :node(index), offset: node.offset() })
  }

  tree = Tree(@rims.map(rim => bounds_of(rim.circle)))
  for index, border in land.borders {
    within = bounds_of(@anchor(border.from)).union(bounds_of(@anchor(border.to)))
    @add_border(index, tree.along(border.side, within), edit marks_by_rim)
  }
}

// No side reaches beyond the Ints, so the rest of a disk can be left out.
fn bounds_of(circle: Circle) -> Bounds {
  Bounds {
    low: Corner {
      x: circle.x.saturating_sub(circle.radius),
      y: circle.y.saturating_sub(circle.radius),
    },
    high: Corner {
      x: circle.x.saturating_add(circle.radius),
      y: circle.y.saturating_add(circle.radius),
    },
  }
}

fn Arrangement.add_border(edit self, border: Int, near: [Int], edit marks_by_rim: [List<Mark>]) {
  side = @borders[border].side
  (posts, around_start, around_end) = @posts_on(@borders[border], near)
  for rim in around_start { @rims[rim].start_covering(@edges.size) }

  // An edge's angles are those at which a counterclockwise rim would head the same way.
  angle = F64(-side.step().x).atan2(F64(side.step().y))
  var depth = around_start.sum(rim => @rims[rim].disks.size), previous: Int? = none
  for together in @group_by_point(side, posts) {
    vertex = @vertex_on(border, together)
    if replace(edit previous, vertex) is some(from) {
      edge = Edge {
        course: :straight(border),
        from,
        to: vertex,
        start_angle: angle,
        end_angle: angle,
      }

      @border_dividers.push(Divider { edge: @add_edge(edge), outer_depth: 0, inner_depth: depth })
    }

    for post in together {
      :rim(rim, contact) = post.landmark else continue
      marks_by_rim[rim].push(@mark(rim, :border(border), contact, vertex))
      depth += contact.side * @rims[rim].disks.size
      if contact == :leaves { @rims[rim].start_covering(@edges.size) }
      if contact == :enters { @rims[rim].stop_covering(@edges.size) }
    }
  }

  for rim in around_end { @rims[rim].stop_covering(@edges.size) }
}

// A disk that covers one border after another keeps one span for them all.
fn Rim.start_covering(edit self, edge: Int) {
  if @covered.last()?.to != edge { @covered.push(Span { from: edge, to: edge }) }
}

fn Rim.stop_covering(edit self, edge: Int) { @covered[@covered.size - 1].to = edge }

// Returns the posts from one end of a border to the other, and the rims whose disks cover its line
// just before it starts and just after it ends.
fn Arrangement.posts_on(self, border: Border, near: [Int]) -> (List<Post>, List<Int>, List<Int>) {
  side = border.side
  (start, end) = (@node_post(side, border.from), @node_post(side, border.to))
  var posts: List<Post> = [start, end], around_start = List<Int>(), around_end = List<Int>()
  (at_start, at_end) = (bounds_of(@anchor(border.from)), bounds_of(@anchor(border.to)))
  for rim in near {
    // A huge disk's bounds hold many borders that are far from its rim, and its chords are slow.
    circle = @rims[rim].circle
    if circle.misses(at_start.union(at_end)) { continue }
    if circle.surrounds(at_start) and circle.surrounds(at_end) {
      around_start.push(rim)
      around_end.push(rim)
      continue
    }

    chord = Chord { circle, side }
    reach = chord.reach()
    if reach < 0 { continue }
    (goes_in, comes_out) = if reach > 0 {
      (Contact.leaves, Contact.enters)
    } else {
      (Contact.touches, Contact.touches)
    }

    first = Post { landmark: :rim(rim, goes_in), position: chord.position(goes_in) }
    last = Post { landmark: :rim(rim, comes_out), position: chord.position(comes_out) }
    if @compare(side, last, start) < 0 or @compare(side, first, end) > 0 { continue }

    if @compare(side, first, start) < 0 { around_start.push(rim) } else { posts.push(first) }
    if reach == 0 { continue }
    if @compare(side, last, end) > 0 { around_end.push(rim) } else { posts.push(last) }
  }

  posts.sort_with((a, b) => @compare(side, a, b) < 0)
  (posts, around_start, around_end)
}

fn Arrangement.group_by_point(self, side: Side, posts: [Post]) -> List<List<Post>> {
  var groups = List<List<Post>>()
  for at, post in posts {
    if at == 0 or @compare(side, posts[at - 1], post) != 0 { groups.push([]) }
    groups[groups.size - 1].push(post)
  }

  groups
}

// Returns the node among some posts at one point, or else a new vertex on their smallest rim.
fn Arrangement.vertex_on(edit self, border: Int, together: [Post]) -> Int {
  var meetings = List<(Int, Contact)>()
  for post in together {
    match post.landmark {
      :node(node) => return node
      :rim(rim, contact) => meetings.push((rim, contact))
    }
  }

  (rim, contact) = meetings.min_by(meeting => meeting.0) else panic("a point has a post")
  @add_meeting(rim, :border(border), contact)
}

fn Arrangement.node_post(self, side: Side, node: Int) -> Post {
  (numerator, denominator) = @nodes[node].position_on(side)
  along = numerator.divide_to_float(denominator) else panic("a position fits in an F64")
  Post { landmark: :node(node), position: Position { along, error: 1e-15 * along } }
}

// Returns -1 if a comes before b along the side, 1 if it comes after it, and 0 if they're one
// point.
fn Arrangement.compare(self, side: Side, a: Post, b: Post) -> Int {
  gap = a.position.along - b.position.along
  if gap.abs() > a.position.error + b.position.error {
    return if gap < 0.0 { -1 } else { 1 }
  }

  (a_numerator, a_denominator) = @exact_position(side, a.landmark)
  (b_numerator, b_denominator) = @exact_position(side, b.landmark)
  a_numerator.times(b_denominator).compare(b_numerator.times(a_denominator))
}

fn Arrangement.exact_position(self, side: Side, landmark: Landmark) -> (Surd, Integer) {
  match landmark {
    :node(node) => {
      (numerator, denominator) = @nodes[node].position_on(side)
      (Surd.of(numerator), denominator)
    }
    :rim(rim, contact) =>
      (Chord { circle: @rims[rim].circle, side }.exact_position(contact), Integer.from_int(1))
  }
}

// Says whether the walk around each rim starts on the land. It starts just before angle 0.
fn Arrangement.starts_on(self, land: Land) -> List<Bool> {
  probes = @rims.map(rim => {
    (x, y, radius) = (rim.circle.x, rim.circle.y, rim.circle.radius)
    down = Step { x: 0, y: -1 }
    match x.checked_add(radius) {
      some(east) => Probe {
        corner: Corner { x: east, y },
        ahead: down,
        aside: Step { x: -1, y: 0 },
      }
      // Any place beyond the Ints will do, since none is on the land.
      none => Probe {
        corner: Corner { x: Int.max_value(), y },
        ahead: down,
        aside: Step { x: 1, y: 0 },
      }
    }
  })

  land.has_each(probes)
}

// Returns 1 if a walk around a rim crosses a border onto the land at this vertex, -1 if it crosses
// off it, and 0 if it does neither. The walk is taken to pass just inside the rim, so it only
// crosses a border that ends there if that border is in the disk.
fn landing(border: Border, contact: Contact, vertex: Int) -> Int {
  match contact {
    :enters if vertex != border.from => 1
    :leaves if vertex != border.to => -1
    else => 0
  }
}
