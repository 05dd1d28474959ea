import ./helpers { ware }

test "the describing words supply the gag" {
  expect ware("nosy cook").gag == "reading your letters"
  expect ware("bunny phone").gag == "quite plainly half bunny"
  expect ware("rude nosy tiny cook").gag == "blowing raspberries, and reading your letters"
  expect ware("cat").gag == "sniffing the hats"
}
