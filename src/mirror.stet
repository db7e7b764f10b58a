// The plane that a mesh is mirrored about, to make the other side's part.
import vectors { Vec3 }

pub type Axis = x | y | z

// The plane where the coordinate along `axis` is `at` millimeters.
pub data Mirror { axis: Axis, at: F64 }

pub Mirror is Shown {
  fn text(self) -> Text { "{@axis.name}={@at}" }
}

pub Mirror is FromText {
  misfit = "has to be x, y or z, then = and a finite number, as in y=250"

  fn read(text: Str) -> Mirror? {
    (name, some(number)) = text.cut('=') else return none
    Mirror { axis: try Axis.from_name(name), at: try number.to_float() }
  }
}

pub inline fn Mirror.image(self, position: Vec3<F64>) -> Vec3<F64> {
  @axis.change(position, coordinate => 2.0 * @at - coordinate)
}

// An image is as far beyond the plane as its point is before it, and straight across from it.
pub proof fn image_is_opposite(plane: Mirror, position: Vec3<F64>, axis: Axis) {
  require plane.at.abs() <= 1e8
  require position.x.abs() <= 1e8, position.y.abs() <= 1e8, position.z.abs() <= 1e8

  (from, to) = (position.component(Int(axis)), plane.image(position).component(Int(axis)))
  claim if axis == plane.axis { ((to - plane.at) - (plane.at - from)).abs() <= 1e-6 }
  claim if axis != plane.axis { to == from }
}

pub fn Mirror.turn(self, direction: Vec3<F64>) -> Vec3<F64> {
  @axis.change(direction, coordinate => -coordinate)
}

// Applies `f` to the coordinate along this axis, and leaves the other two alone.
pub inline fn Axis.change(self, vector: Vec3<F64>, f: fn(F64) -> F64) -> Vec3<F64> {
  match self {
    :x => Vec3 { ..vector, x: f(vector.x) }
    :y => Vec3 { ..vector, y: f(vector.y) }
    :z => Vec3 { ..vector, z: f(vector.z) }
  }
}
