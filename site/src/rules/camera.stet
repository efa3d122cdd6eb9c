// Which part of the world a canvas shows.
import ./plane { Vec, vec, world_height, world_width }

// `corner` is the point of the world at the top left, and `scale` is in pixels to a world unit.
pub data Camera { corner: Vec, scale: F64, size: Vec }

// This much of the world is never cropped. It has every burr of the two main plants, and all of the
// sleeve that the page throws burrs at, even from the far plant.
const least_width = 720.0
const least_height = 700.0

// Fills a canvas with the scene. A narrow canvas loses the shoulder first, and then the mitten.
pub fn framing(size: Vec) -> Camera {
  covering = max(size.x / world_width, size.y / world_height)
  scale = min(covering, min(size.x / least_width, size.y / least_height))
  spare = vec(world_width, world_height) - size / scale
  Camera { corner: vec(max(spare.x * 0.71, 0.0), spare.y / 2.0), scale, size }
}

pub fn Camera.to_world(self, pixel: Vec) -> Vec { @corner + pixel / @scale }

pub fn Camera.to_pixel(self, point: Vec) -> Vec { (point - @corner) * @scale }

// Whether something of this radius could show.
pub fn Camera.sees(self, point: Vec, radius: F64) -> Bool {
  -radius < point.x - @corner.x < @size.x / @scale + radius
    and -radius < point.y - @corner.y < @size.y / @scale + radius
}
