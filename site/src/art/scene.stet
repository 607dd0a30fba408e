// Puts the moving parts of the picture together, from the back to the front.
import browser
import ../rules/blob { Blob }
import ../rules/breakfast { Order }
import ../rules/cabin { Cabin }
import ../rules/pour { Flight, Pour }
import ./galley
import ./juice
import ./paint { Pen, ease }
import ./station
import ./thread

pub fn draw_cabin(pen: Pen, cabin: Cabin, orders: [Order], seconds: F64) {
  // Every blob is painted and numbered just as it is, and no other is.
  claim every blob in cabin.blobs {
    juice.draw_blob(blob: blob) called and juice.draw_drop_count(blob: blob) called
  }

  claim before juice.draw_blob(_, blob) { is_afloat(blob, cabin) }
  claim before juice.draw_drop_count(_, blob) { is_afloat(blob, cabin) }

  // The seams are where a press would cut.
  claim every cut in cabin.cuts_on_offer() { juice.draw_seam(blob: cut.blob) called }
  claim before juice.draw_seam(_, blob, line) {
    identical(line, cabin.thread.line())
      and any cut in cabin.cuts_on_offer() { identical(cut.blob, blob) }
  }

  cuts = cabin.cuts_on_offer()
  station.draw_window(pen, seconds)
  galley.draw_waiting(pen, orders, cabin.blobs.map(blob => blob.center), seconds)
  for blob in cabin.blobs { juice.draw_shadow(pen, blob) }
  thread.draw_far_half(pen, cabin.thread)
  for blob in cabin.blobs { juice.draw_blob(pen, blob, seconds) }
  for cut in cuts { juice.draw_seam(pen, cut.blob, cabin.thread.line()) }
  thread.draw_near_half(pen, cabin.thread, not cuts.is_empty(), seconds)
  for blob in cabin.blobs { juice.draw_drop_count(pen, blob) }
}

spec fn is_afloat(blob: Blob, cabin: Cabin) -> Bool {
  any afloat in cabin.blobs { identical(afloat, blob) }
}

pub fn draw_pour(pen: Pen, pour: Pour, orders: [Order], seconds: F64) {
  claim before draw_flight(_, drawn) {
    any flight in pour.flights { identical(flight, drawn) }
  }

  claim before galley.draw_served(_, _, drinks) { drinks == pour.serving.drinks }

  station.draw_window(pen, seconds)
  if pour.has_landed() {
    galley.draw_served(pen, orders, pour.serving.drinks, pour.filled(), seconds)
  } else {
    galley.draw_waiting(pen, orders, [], seconds)
  }

  for flight in pour.flights {
    if flight.cup is none or not pour.has_landed() {
      draw_flight(pen, flight, orders, ease(pour.flown()), seconds)
    }
  }
}

// A portion shrinks as it goes, since the galley is farther off than the cabin.
fn draw_flight(pen: Pen, flight: Flight, orders: [Order], progress: F64, seconds: F64) {
  claim before juice.draw_blob(_, blob) { identical(blob, flight.blob) }
  claim before juice.draw_drop_count(_, blob) { identical(blob, flight.blob) }
  claim before galley.cup_mouth(_, cup) { flight.cup == cup }

  pen.save()
  if flight.cup is some(cup) {
    start = flight.blob.center
    place = start.mix(galley.cup_mouth(orders, cup), progress)
    scale = 1.0 - (1.0 - galley.juice_scale()) * progress
    pen.transform(scale, 0.0, 0.0, scale, place.x - start.x * scale, place.y - start.y * scale)
  }

  juice.draw_blob(pen, flight.blob, seconds)
  juice.draw_drop_count(pen, flight.blob)
  pen.restore()
}
