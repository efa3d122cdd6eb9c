// The magnifying glass. It frames the chosen burr's catches, and stays on the fuzz that they leave.
import ./camera { Camera }
import ./plane { Vec, distance, vec, world_height, world_width, zero }
import ./strands { Strand }
import ./world { World }

const closest_radius = 40.0
const margin = 16.0
const eagerness = 12.0

// `resting_place` is where the lens goes when it has no catches to frame.
pub type Lens {
  pub readonly center: Vec,
  pub readonly radius: F64 = closest_radius,
  resting_place: Vec,
  patch_size: Int = 0,
  is_following: Bool = true,
}

pub fn Lens.new(center: Vec) -> Lens { Lens { center, resting_place: center } }

pub fn Lens.follow_burr(edit self) {
  @is_following = true
  @patch_size = 0
}

pub fn Lens.move_to(edit self, point: Vec) {
  @is_following = false
  @resting_place = point
}

// Where the player would say that the lens is, even if it's still gliding there.
pub fn Lens.place(self) -> Vec {
  if @is_following { @center } else { @resting_place }
}

pub fn Lens.move_by(edit self, step: Vec) {
  point = @place() + step
  @move_to(vec(point.x.clamp(0.0, world_width), point.y.clamp(0.0, world_height)))
}

// Notes a place where fuzz was left. Several in a row lead the lens to the middle of their patch.
pub fn Lens.note_fuzz(edit self, place: Vec) {
  if not @is_following { return }
  is_same_patch = distance(place, @resting_place) < 2.0 * closest_radius
  @patch_size = if is_same_patch { @patch_size + 1 } else { 1 }
  @resting_place = @resting_place.mix(place, 1.0 / F64(@patch_size))
}

// `held` has the chosen burr's strands.
pub fn Lens.glide(edit self, held: [Strand], seconds: F64) {
  ends = held.flat_map(strand => [strand.tip, strand.root])
  is_framing = @is_following and not ends.is_empty()
  share = 1.0 - (-eagerness * seconds).exp()
  @center = @center.mix(if is_framing { middle_of(ends) } else { @resting_place }, share)
  @radius += (closest_radius - @radius) * share
  if not is_framing { return }

  // No catch may be out of the frame, so the lens jumps to a far burr and widens at once.
  if distance(@center, middle_of(ends)) > closest_radius { @center = middle_of(ends) }
  for end in ends { @radius = max(@radius, distance(end, @center) + margin) }
}

fn middle_of(points: [Vec]) -> Vec {
  vec(points.sum(point => point.x), points.sum(point => point.y)) / F64(points.size)
}

pub fn Lens.camera(self, size: Vec) -> Camera {
  Camera { corner: @center - @radius, scale: size.x / (2.0 * @radius), size }
}
