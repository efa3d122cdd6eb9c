import ./catches { Catch }
import ./helpers { after_throw, from_above, from_below, run }

test "nothing falls off the hedge by itself" {
  var scene = World(1)
  run(edit scene, 1s)
  expect scene.burrs == World(1).burrs
}

test "a thrown burr sticks to the side of the sleeve that it hits" {
  (id, side) = each((from_above, cloth.Side.top), (from_below, cloth.Side.bottom))
  scene = after_throw(each(0..12), id)
  bearing = scene.sleeve.bearing(scene.burrs[id].position) else panic("it's by the sleeve")
  expect scene.catches.loops_held_by(id) >= 2
  expect bearing.spot.side == side and 20.0 < bearing.height < 45.0
  expect scene.burrs[id].velocity.length() < 10.0
}

test "a burr that's thrown past the cuff is lost, and grows again" {
  var scene = World(1)
  scene.throw(11, vec(1250.0, 300.0))
  run(edit scene, 500ms)
  expect scene.is_off_stalk(11) and scene.catches.all.is_empty()
  run(edit scene, 4s)
  expect scene.stalks[11] == :bearing(1.0)
  expect scene.burrs[11].position == stalks.places[11]
}

// The claims share the program's geometry, so this model works it out again in another way.
// `share` goes from 0 at the burr's center to 1 at the hook.
fn along_spine(body: Burr, index: Int, share: F64) -> Vec {
  unturned = burr.tips[index]
  angle = body.angle + unturned.y.atan2(unturned.x)
  body.position + vec(angle.cos(), angle.sin()) * (unturned.length() * share)
}

data Verdict { caught: Catch, load: F64, stays: Bool }

fn judge(scene: World, caught: Catch) -> Verdict {
  body = scene.burrs[caught.hook.burr]
  tip = along_spine(body, caught.hook.index, 1.0)
  (root, slack, stiffness) = match caught.anchor {
    :spine(spine) => (along_spine(scene.burrs[spine.burr], spine.index, 0.62), 11.0, 900.0)
    :wool(index) => {
      fiber = scene.loops[index]
      sunk = vec(0.0, if fiber.spot.side == :top { fiber.depth } else { -fiber.depth })
      (scene.sleeve.place(fiber.spot) + sunk, fiber.knitted_length + 13.0 * fiber.fuzz, 250.0)
    }
  }

  load = ((root - tip).length() - slack) * stiffness
  cosine = (root - tip).normalize_or_zero().dot((tip - body.position).normalize_or_zero())
  angle = cosine.clamp(-1.0, 1.0).acos().to_degrees()
  Verdict { caught, load, stays: load <= max(9000.0 - 7900.0 * angle / 55.0, 1100.0) }
}

// Runs for this many steps, checks each against the model, and returns the hooks that let go.
fn run_beside_model(edit scene: World, steps: Int) -> List<Verdict> {
  var gone = List<Verdict>()
  for _ in 0..steps {
    lost = scene.ids().filter(id => scene.burrs[id].position.y > 1100.0)
    verdicts = scene.catches.all.map(caught => judge(scene, caught))
    before = copy scene
    slipped = scene.step().map(strand => strand.caught)

    // A hook only takes what's within its reach, so a new catch is slack.
    for caught in scene.catches.all + slipped {
      expect before.catches.all.has(caught) or judge(before, caught).load < 1e-6
    }

    for verdict in verdicts {
      caught = verdict.caught
      is_lost = lost.has(caught.hook.burr) or (caught.anchor is :spine(it) and lost.has(it.burr))
      expect scene.catches.all.has(caught) == (verdict.stays and not is_lost)
      expect slipped.has(caught) == (not verdict.stays and not is_lost)
      if slipped.has(caught) { gone.push(verdict) }
    }
  }

  gone
}

test "as clumps are made and torn apart, each hook goes just when the model says" {
  set_time_limit(120s)
  var untouched = List<Verdict>(), torn = List<Verdict>()
  for seed in 0..3 {
    var scene = World(seed)
    for id in 0..8 {
      scene.throw(id, vec(780.0, 400.0))
      untouched.append(run_beside_model(edit scene, 150))
    }

    for id in 0..4 {
      start = scene.burrs[id].position
      scene.grab(id, start)
      scene.drag(start + vec(60.0, if start.y < 400.0 { -200.0 } else { 200.0 }))
      torn.append(run_beside_model(edit scene, 400))
      scene.let_go()
    }
  }

  // Wool and spines both slipped, by hand and by themselves, under loads that only an angle frees.
  for gone in [untouched, torn] {
    expect gone.any(it => it.caught.is_in_wool() and it.load < 9000.0)
    expect gone.any(it => not it.caught.is_in_wool() and it.load < 9000.0)
  }
}

test "a loop stands if and only if a hook has slipped from it, and never lies down again" {
  var scene = World(each(0..3)), freed = Set<Int>()
  for step in 0..4000 {
    if step % 200 == 0 and step < 1600 { scene.throw(step / 200, vec(780.0, 400.0)) }
    if step == 1600 or step == 2800 {
      id = if step == 1600 { from_above } else { from_below }
      scene.grab(id, scene.burrs[id].position)
      scene.drag(vec(780.0, if id == from_above { 0.0 } else { 800.0 }))
    }

    for strand in scene.step() {
      if strand.caught.anchor is :wool(index) { freed.add(index) }
    }

    if step % 100 != 99 { continue }
    for index, fiber in scene.loops { expect fiber.is_standing() == freed.has(index) }
  }

  expect freed.size >= 8
}
