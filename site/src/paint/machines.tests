// A page test can't read words off the canvas.
test "each nozzle's signs give its liquid, and its place in the order" {
  signs = [Liquid.soap, :water, :mud].map(liquid => "{badge(liquid)} {caption(liquid)}")
  expect signs == ["1 SOAP", "3 RINSE", "! MUD"]
}
