// Puts the moving parts of the picture together, from the back to the front.
import browser
import ../rules/breakfast { Order }
import ../rules/cabin { Cabin }
import ../rules/pour { Flight, Pour }
import ./galley
import ./juice
import ./paint { Pen, ease }
import ./station
import ./thread

pub fn draw_cabin(pen: Pen, cabin: Cabin, orders: [Order], seconds: F64) {
  cuts = cabin.cuts_on_offer()
  station.draw_window(pen, seconds)
  galley.draw_waiting(pen, orders, cabin.blobs.map(blob => blob.center), seconds)
  for blob in cabin.blobs { juice.draw_shadow(pen, blob) }
  thread.draw_far_half(pen, cabin.thread)
  for blob in cabin.blobs { juice.draw_blob(pen, blob, seconds) }
  for cut in cuts { juice.draw_seam(pen, cut.blob, cabin.thread.line()) }
  thread.draw_near_half(pen, cabin.thread, not cuts.is_empty(), seconds)
  for blob in cabin.blobs { juice.draw_drop_count(pen, blob) }
}

pub fn draw_pour(pen: Pen, pour: Pour, orders: [Order], seconds: F64) {
  station.draw_window(pen, seconds)
  if pour.has_landed() {
    galley.draw_served(pen, orders, pour.serving.drinks, pour.filled(), seconds)
  } else {
    galley.draw_waiting(pen, orders, [], seconds)
  }

  for flight in pour.flights {
    if flight.cup is none or not pour.has_landed() {
      draw_flight(pen, flight, orders, ease(pour.flown()), seconds)
    }
  }
}

// A portion shrinks as it goes, since the galley is farther off than the cabin.
fn draw_flight(pen: Pen, flight: Flight, orders: [Order], progress: F64, seconds: F64) {
  pen.save()
  if flight.cup is some(cup) {
    start = flight.blob.center
    place = start.mix(galley.cup_mouth(orders, cup), progress)
    scale = 1.0 - (1.0 - galley.juice_scale()) * progress
    pen.transform(scale, 0.0, 0.0, scale, place.x - start.x * scale, place.y - start.y * scale)
  }

  juice.draw_blob(pen, flight.blob, seconds)
  juice.draw_drop_count(pen, flight.blob)
  pen.restore()
}
