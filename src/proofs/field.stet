// Steps for the proofs in field.stet.
part of field

// Visitors that are in order have no more readings than the scans before `end` do.
proof fn visitors_are_scans(views: [View], visitors: [u32], end: Int, at: Vec3<F32>) {
  require 0 <= end <= views.size, every k in 1..visitors.size { visitors[k - 1] < visitors[k] }
  require visitors.is_empty() or visitors[visitors.size - 1] < end or end == views.size
  decreases visitors.size
  claim sums_of(gauge.readings_by(views, visitors, at)).scans <= scans_that_saw(views[..end], at)
  claim sums_of(gauge.readings_by(views, visitors, at)).witnesses
    <= scans_that_saw_air(views[..end], at)

  if visitors.last() is some(last) {
    (earlier, before) = (visitors[..visitors.size - 1], min(Int(last), views.size))
    visitors_are_scans(views, earlier, before, at)
  }
}
