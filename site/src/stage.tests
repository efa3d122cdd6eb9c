// What the two canvases draw, read from their pixels.
import math { pi }
import test_tabs { TestColor }
import ./helpers { figure, top_burr }
import ./rules/burr
import ./rules/catches { Catch }
import ./rules/plane { Vec, distance, heading, quarter_turn, vec }
import ./rules/stalks
import ./rules/strands { Strand }
import ./twin { Pair }

with test_tabs

fn is_hooked_to(caught: Catch, id: Int) -> Bool {
  caught.anchor is :spine(spine) and spine.burr == id
}

fn Pair.counted(self) -> List<Catch> {
  id = @twin.chosen
  @twin.scene.catches.all.filter(caught => caught.hook.burr == id or is_hooked_to(caught, id))
}

fn is_pink(color: TestColor) -> Bool { color.r > 200 and color.g < 110 and color.b > color.g + 20 }

// Both canvases have a bead on each hook that's counted, and on no other hook of these burrs.
fn Pair.expect_beads(self, ids: [Int]) {
  scene = @twin.scene
  beads = @counted().map(caught => scene.burrs[caught.hook.burr].tip(caught.hook.index))
  expect figure(@tab, "catches") == beads.size
  for bead in beads {
    expect @lens_shows(bead) and is_pink(@in_lens(bead))
    if @stage_shows(bead) { expect is_pink(@on_stage(bead)) }
  }

  for id in ids {
    for index in 0..burr.spine_count {
      tip = scene.burrs[id].tip(index)

      // A bead's radius is about 1 in the lens and 2 on the stage, so it may cover another hook.
      clearance = beads.map(bead => distance(bead, tip)).min() else 99.0
      if clearance > 1.5 and @lens_shows(tip) { expect not is_pink(@in_lens(tip)) }
      if clearance > 3.0 and @stage_shows(tip) { expect not is_pink(@on_stage(tip)) }
    }
  }
}

// Whether the lens has this color near the middle of a strand, and no further than `bow` from it.
fn Pair.draws(self, strand: Strand, bow: F64, is_its_color: fn(TestColor) -> Bool) -> Bool {
  aside = quarter_turn((strand.tip - strand.root).normalize_or_zero())
  [0.5, 0.45, 0.55, 0.4, 0.6].any(share => {
    middle = strand.tip.mix(strand.root, share)
    steps = (bow * 4.0).to_int_clamped()
    for step in -steps..=steps {
      if is_its_color(@in_lens(middle + aside * (F64(step) / 4.0))) { return true }
    }

    false
  })
}

fn is_straw(color: TestColor) -> Bool {
  color.r >= 250 and 228 <= color.g <= 238 and 168 <= color.b <= 184
}

fn is_caught_wool(color: TestColor) -> Bool { color.b > 230 and color.g > 190 and color.r > 110 }

// Each strand in the lens is drawn, whichever burr it's on, unless it's short enough for its bead
// to hide. Returns those that were seen.
fn Pair.expect_strands(self) -> List<Strand> {
  seen = @twin.scene.strands().filter(strand => {
    distance(strand.tip, strand.root) > 4.0 and @lens_shows(strand.tip) and @lens_shows(strand.root)
  })

  for strand in seen {
    if strand.caught.is_in_wool() {
      expect @draws(strand, 5.0, is_caught_wool)
    } else {
      expect @draws(strand, 0.0, is_straw)
    }
  }

  seen
}

test "the count of catches is the number of hooks that are drawn with a bead and a fiber" {
  set_time_limit(120s)
  var pair = Pair()
  tug = vec(0.0, -each(30.0, 50.0, 120.0))
  pair.drag(top_burr, tug)
  twin = pair.twin

  tips = List.filled_by(burr.spine_count, index => twin.scene.burrs[twin.chosen].tip(index))
  shown = tips.filter(tip => pair.lens_camera().sees(tip, -1.0))
  beads = shown.map(tip => pair.in_lens(tip)).count(it => it.r > 240 and it.g < 110)
  expect beads == figure(pair.tab, "catches") and beads == twin.held_strands().size
  expect (beads == 0) == (tug.y == -120.0)
  for strand in twin.held_strands().filter(it => it.load > 0.0) {
    middle = strand.tip.mix(strand.root, 0.3)
    expect any step in -5..=5 { pair.in_lens(middle + vec(F64(step) / 4.0, 0.0)).b > 220 }
  }
}

// One burr is thrown at the underside of the sleeve, beside burr 6, and a second hangs from it.
fn hanging_clump() -> Pair {
  var pair = Pair()
  pair.throw()
  pair.throw()
  expect pair.twin.scene.catches.clump_of(2) == [2, 11]
  expect pair.twin.scene.catches.loops_held_by(11) == 0 and figure(pair.tab, "stuck") == 5
  pair
}

test "in a clump, the beads are on the chosen burr's catches, and every strand is drawn" {
  set_time_limit(120s)
  var pair = hanging_clump()
  var seen = List<Strand>()
  for id in [6, 11, 2] {
    pair.touch(pair.twin.scene.burrs[id].position)
    pair.expect_beads([2, 3, 6, 11, 12])
    seen.append(pair.expect_strands())
  }

  // That took in every kind of catch, and slack strands as well as taut ones.
  counted = pair.counted()
  expect counted.any(it => it.is_in_wool()) and counted.any(it => is_hooked_to(it, 2))
  expect counted.any(it => it.hook.burr == 2 and not it.is_in_wool())
  for is_in_wool in [true, false] {
    loads = seen.filter(it => it.caught.is_in_wool() == is_in_wool).map(it => it.load)
    expect loads.has(0.0) and loads.any(load => load > 0.0)
  }
}

test "the count and the beads agree in every frame while a burr is torn from a clump" {
  set_time_limit(120s)
  var pair = hanging_clump()
  var counts = Set<Int>()
  pair.begin_pull()
  for _ in 0..20 {
    pair.run(1)
    pair.expect_beads([2, 11])
    counts.add(pair.counted().size)
  }

  expect counts.size >= 3 and counts.has(0)
}

test "a burr's hooks are drawn where the simulation has them" {
  var pair = Pair()
  pair.touch(pair.twin.scene.burrs[3].position - vec(0.0, 45.0))
  body = pair.twin.scene.burrs[3]

  // The top of each crook is just beyond its tip.
  crooks = List.filled_by(burr.spine_count, index => {
    body.tip(index) + body.shank(index).normalize_or_zero() * 1.25
  })

  shown = crooks.filter(crook => pair.lens_shows(crook))
  expect shown.size >= 10
  for crook in shown {
    color = pair.in_lens(crook)
    expect color.r > 150 and color.r > color.g > color.b
  }
}

// Whether the stage has gold just beyond the burr's hooks, in each of eight directions.
fn Pair.is_ringed(self, id: Int) -> Bool {
  every eighth in 0..8 {
    any radius in 43..=48 {
      way = heading(F64(eighth) * pi / 4.0)
      color = @on_stage(@twin.scene.burrs[id].position + way * F64(radius))
      color.r > 240 and color.g > 195 and color.b < 90
    }
  }
}

test "the chosen burr has a gold ring, and no other does" {
  set_time_limit(120s)
  var pair = Pair()
  expect [3, 6, 12].filter(id => pair.is_ringed(id)) == [3]
  pair.touch(pair.twin.scene.burrs[6].position)
  pair.touch(vec(300.0, 400.0))
  expect [3, 6, 12].filter(id => pair.is_ringed(id)) == [6]
}

test "a burr that's put back is drawn in its place, with its ring and beads, and not on its stalk" {
  set_time_limit(120s)
  var pair = Pair()
  pair.tab.press("p")
  pair.twin.perform(:press)
  pair.run(20)
  pair.begin_pull()
  pair.run(60)
  grown = pair.on_stage(stalks.places[3] + vec(9.0, 0.0))
  pair.tab.press("b")
  pair.twin.put_back()
  pair.run(1)
  pair.expect_beads([3])
  expect pair.counted().size == 19 and pair.is_ringed(3)
  bare = pair.on_stage(stalks.places[3] + vec(9.0, 0.0))
  expect grown.r > grown.g and bare.r < bare.g
}

// Standing fuzz is a cold white, which no yarn or burr is.
fn is_fuzz(color: TestColor) -> Bool { color.r > 175 and color.b > color.g > color.r }

// Whether the lens has fuzz at this distance from a loop's root, within 60 degrees of straight up.
fn Pair.has_fuzz_at(self, root: Vec, height: F64) -> Bool {
  steps = (height * 6.0).to_int_clamped()
  for step in -steps..=steps {
    if is_fuzz(@in_lens(root + heading(pi * (F64(step) / F64(steps) / 3.0 - 0.5)) * height)) {
      return true
    }
  }

  false
}

test "the lens shows each loop that was pulled standing at its full height, and no others" {
  set_time_limit(120s)
  var pair = Pair()
  pulled = pair.counted().filter_map(it => if it.anchor is :wool(index) { index } else { none })
  pair.begin_pull()
  pair.run(35)

  scene = pair.twin.scene
  standing = scene.loops.filter(fiber => fiber.fuzz > 0.0)
  expect figure(pair.tab, "standing") == standing.size and pulled.size == 7
  for index in pulled {
    (root, length) = (scene.loops[index].root(scene.sleeve), scene.loops[index].length())
    expect length > scene.loops[index].knitted_length and pair.lens_shows(root)
    for share in [0.15, 0.5, 0.95] { expect pair.has_fuzz_at(root, share * length) }
  }

  untouched = scene.loops.map(fiber => fiber.root(scene.sleeve)).filter(root => {
    pair.lens_shows(root, margin: 4.0)
      and standing.all(fiber => distance(fiber.root(scene.sleeve), root) > 8.0)
  })

  expect untouched.size >= 5 and untouched.all(root => not pair.has_fuzz_at(root, 2.0))
}
