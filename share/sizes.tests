test "an aircraft fits if neither its wingspan nor its length is over the stand's" {
  stand = Dimensions { wingspan: 24.0, length: 26.0 }
  expect Dimensions { wingspan: 24.0, length: 26.0 }.fits_in(stand)
  expect not Dimensions { wingspan: 24.1, length: 10.0 }.fits_in(stand)
  expect not Dimensions { wingspan: 10.0, length: 26.1 }.fits_in(stand)
}
