import ./coach { advice }
import ./helpers { finish, overstretched }
import ./kitchen { Kitchen }

fn label(kitchen: Kitchen) -> Text {
  status_of(kitchen.places[0], 0)?.text else panic("a tray has a label")
}

test "a sheet that is thin only while it is held isn't called thin enough" {
  var stall = overstretched()
  expect label(stall.kitchen).ends_with(" · 0.68 mm")
  expect not label(stall.kitchen).starts_with("Thin enough")
  expect advice(stall.kitchen, 0).starts_with("It is tense all round")
  served = finish(edit stall)
  expect millimeters(served.bread.parcel.layer_microns()) == "0.68 mm"
  expect served.verdict.stars == 4 and served.verdict.pay == 120
}
