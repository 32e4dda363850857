import ./paste { Share }
import ./space { vec3 }

// Each bead has 18 units, so a chilled one holds up to 6 mm, and a warm one up to 12 mm.
fn hanging(heights: [F64], warmth: Share = 0.0) -> Thread {
  var thread = Thread()
  for height in heights { thread.extend(18, Paste { warmth }, vec3(0.0, 0.0, height)) }
  thread
}

fn links_after_snap(take thread: Thread) -> List<Link> {
  thread.snap()
  thread.beads.map(bead => bead.link)
}

test "it breaks at the bead that's too thin, and nowhere else" {
  expect links_after_snap(hanging([0.0, 5.9, 12.0, 14.0])) == [:loose, :joined, :loose, :joined]
}

test "warm icing draws out further before it breaks" {
  expect links_after_snap(hanging([0.0, 11.9, 24.0], warmth: 1.0)) == [:loose, :joined, :loose]
}

test "it can be torn from its root" {
  var thread = hanging([0.0, 2.0])
  root = Root { dab: 0, position: Vec3.zero(), behind: Vec3.zero() }
  thread.remove_landed(0, root)
  expect links_after_snap(thread) == [:rooted(root)]
  thread.move(0, Motion { position: vec3(9.0, 0.0, 0.0), velocity: Vec3.zero() })
  expect links_after_snap(thread) == [:loose]
}

test "a bead's halves are as thick as it was, and an odd bead stays whole" {
  var thread = hanging([0.0, 6.0])
  thread.halve(1)
  thread.halve(1)
  expect thread.beads.map(bead => (Int(bead.units), bead.position.z))
    == [(18, 0.0), (9, 3.0), (9, 6.0)]
}

test "halving doesn't break a bead that only just holds" {
  for tenths in 0..100 {
    bottom = F64(tenths) / 10.0
    var thread = hanging([bottom, bottom + 6.0])
    if thread.is_too_thin(1) { continue }
    thread.halve(1)
    expect links_after_snap(thread).count(link => link is :loose) == 1
  }
}

test "a bead with any strength to spare is halved" (x: i8, y: i8, z: i8, warmth: Share) {
  direction = vec3(F64(x), F64(y), F64(z)).normalize() else vec3(0.0, 0.0, 1.0)
  var thread = hanging([0.1], warmth: warmth)
  length = 18.0 / (3.0 - 1.5 * warmth) - 1e-6
  thread.extend(18, Paste { warmth }, vec3(0.0, 0.0, 0.1) + direction * length)
  thread.halve(1)
  expect links_after_snap(thread) == [:loose, :joined, :joined]
}
