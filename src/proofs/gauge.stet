// The terms and lemmas for the proofs in gauge.stet.
part of gauge

spec fn Group.has_points_of(self, other: Group) -> Bool {
  identical(@xs, other.xs) and identical(@ys, other.ys) and identical(@zs, other.zs)
}
