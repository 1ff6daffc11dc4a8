fn shape(recipe: [Step], strength: Strength = 100) -> Text {
  names = merge(recipe, strength).map(pass => match pass {
    :curves(_) => "curves"
    :mute(_) => "mute"
  })

  names.join(" ")
}

test "neighboring tone steps share a pass, and muting keeps them apart" {
  expect shape([:tone(:brighten, 20), :tone(:warm, 10), :tone(:contrast, 15), :mute(25)])
    == "curves mute"
  expect shape([:tone(:brighten, 20), :mute(25), :tone(:warm, 10)]) == "curves mute curves"
  expect shape([:mute(25), :mute(25)]) == "mute mute"
}

test "steps that change nothing cost nothing" {
  expect shape([:tone(:warm, 0), :mute(0)]) == ""
  expect shape([:tone(:warm, 10), :mute(0), :tone(:darken, 10)]) == "curves"
  expect shape([:tone(:brighten, 50)], strength: 0) == ""
}

test "merging changes no pixel" (recipe: List<Step>, strength: Strength, pixels: List<Pixel>) {
  passes = merge(recipe, strength)
  for pixel in pixels {
    var merged = pixel
    for pass in passes { merged = pass.apply(merged) }
    expect merged == steps.adjust_pixel(recipe, strength, pixel)
  }
}
