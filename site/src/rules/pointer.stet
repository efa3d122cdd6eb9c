// What a pointer does: it taps a burr, drags one, or moves the lens. The lens's keys do the same.
part of play

// A pointer has tapped, and not dragged, if it strays no further than this share of the distance
// from which it can take a burr. That suits a finger's wobble on a screen of any size.
const tap_share = 0.4

// A browser gives no pointer this id.
const keyboard = -2

// `radius` is how far from a burr's center the pointer may be and still take it.
pub fn Play.pointer_down(edit self, pointer: Int, point: Vec, radius: F64) {
  claim identical(@walk, old @walk)
  claim if @walk is not none { none_left_its_stalk(old @scene.stalks, @scene.stalks) }

  // It isn't a move yet, but a drag of a burr on the sleeve remembers how things stood.
  claim @last_move is none or identical(@last_move, old @last_move)
  claim if @control is :dragging(held) and held.pointer == pointer {
    if held.checkpoint is some(saved) {
      saved.burr == @chosen and is_as_it_was(old @scene, saved.scene)
    }
  }

  // A touch that takes no burr is only a look.
  claim if old @burr_to_take(point, radius) is none { is_undisturbed(old self, self) }

  if @control is :dragging(drag) and drag.pointer != pointer { return }
  id = @burr_to_take(point, radius) else {
    @pointer_cancel(pointer)
    @looking = pointer
    @lens.move_to(point)
    return
  }

  @empty_hand()
  @choose(id)
  was_on_stalk = not @scene.is_off_stalk(id)
  checkpoint: Checkpoint? = if @scene.footing(id) is none { none } else { @checkpoint() }
  tap_radius = tap_share * radius
  @control = :dragging(Drag { pointer, start: point, tap_radius, was_on_stalk, checkpoint })
  @scene.grab(id, point)
}

fn Play.burr_to_take(self, point: Vec, radius: F64) -> Int? {
  id = try @scene.burr_near(point, radius)
  if @is_open() and (@walk is none or @scene.is_off_stalk(id)) { id } else { none }
}

pub fn Play.pointer_move(edit self, pointer: Int, point: Vec) {
  claim goes_on(old @walk, @walk) and is_undisturbed(old self, self)
  claim identical(@last_move, old @last_move)
    or (old @control is :dragging(held) and identical(@last_move, held.checkpoint))

  // A tap doesn't steer a burr that's on the sleeve, whether or not it was when the tap began.
  claim if @control is :dragging(held) and held.is_tap and old @scene.footing(@chosen) is not none {
    identical(@scene, old @scene)
  }

  if @looking == pointer { @lens.move_to(point) }
  if not @control.is_drag_by(pointer) { return }
  @end_tap_if_strayed(point)
  if @follows_the_pointer() { @scene.drag(point) }
}

fn Play.end_tap_if_strayed(edit self, point: Vec) {
  if edit @control is :dragging(drag) and drag.is_tap and drag.has_strayed(point) {
    drag.is_tap = false
    earlier = drag.checkpoint.take()
    @record_move(earlier)
  }
}

// A tap can't be put back, and is free in a walk, so it mustn't be able to work a burr loose.
fn Play.follows_the_pointer(self) -> Bool {
  not @control.is_tap() or (@walk is none and @scene.footing(@chosen) is none)
}

pub fn Play.pointer_up(edit self, pointer: Int) {
  // Lifting the pointer that's dragging a burr always lets go of it, and lifting another never
  // does.
  claim if old @control is :dragging(held) { (@scene.hand is none) == (held.pointer == pointer) }
  claim identical(@walk, old @walk) and identical(@last_move, old @last_move)
  claim is_undisturbed(old self, self)

  if @control is :dragging(drag) and drag.pointer == pointer and drag.is_tap and drag.was_on_stalk {
    target = on_the_arm(drag.start.x)
    @empty_hand()
    @scene.throw(@chosen, target)
  } else {
    @pointer_cancel(pointer)
  }
}

// Ends whatever this pointer was doing, without counting it as a tap.
pub fn Play.pointer_cancel(edit self, pointer: Int) {
  claim if old @control is :dragging(held) { (@scene.hand is none) == (held.pointer == pointer) }
  claim is_undisturbed(old self, self)

  if @looking == pointer { @looking = none }
  if @control.is_drag_by(pointer) { @empty_hand() }
}

// The window has lost the focus, which ends whatever any pointer was doing, but no button's move.
pub fn Play.lose_focus(edit self) {
  claim if old @control is :dragging(_) { @scene.hand is none }
  claim is_undisturbed(old self, self)

  @looking = none
  if @control is :dragging(_) { @empty_hand() }
}

pub fn Play.move_lens(edit self, step: Vec) {
  claim identical(self, Play { ..old self, lens: @lens })

  @lens.move_by(step)
}

// Taps the nearest burr that the lens shows any of.
pub fn Play.tap_under_lens(edit self) {
  @pointer_down(keyboard, @lens.place(), @lens.radius + burr.reach)
  @pointer_up(keyboard)
}

// Unless a burr was being dragged, the world is just as it was, and so is any button's move.
spec fn is_undisturbed(before: Play, after: Play) -> Bool {
  if before.control is :dragging(_) { return true }
  identical(after.scene, before.scene)
    and after.chosen == before.chosen
    and (before.control is not :performing(_) or identical(after.control, before.control))
}
