// Puts the moving parts of the picture together, from the back to the front.
import browser
import ../rules/cabin { Cabin }
import ./juice
import ./paint { Pen }
import ./station
import ./thread

pub fn draw_cabin(pen: Pen, cabin: Cabin, seconds: F64) {
  cuts = cabin.cuts_on_offer()
  station.draw_window(pen, seconds)
  for blob in cabin.blobs { juice.draw_shadow(pen, blob) }
  thread.draw_far_half(pen, cabin.thread)
  for blob in cabin.blobs { juice.draw_blob(pen, blob, seconds) }
  for cut in cuts { juice.draw_seam(pen, cut.blob, cabin.thread.line()) }
  thread.draw_near_half(pen, cabin.thread, not cuts.is_empty(), seconds)
  for blob in cabin.blobs { juice.draw_drop_count(pen, blob) }
}
