// Calls `show` at each frame with a progress that ends at 1. For someone who prefers less motion,
// it goes straight there.
pub fn tween(time: Duration, show: fn(F64)) {
  if not Window.matches_media("(prefers-reduced-motion: reduce)") {
    start = await Window.next_frame()
    loop {
      progress = (await Window.next_frame() - start) / F64(time.ms())
      if progress >= 1.0 { break }
      show(progress)
    }
  }

  show(1.0)
}
