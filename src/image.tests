import shading { gray, rgb }

test "a PPM file has a header, and then each row's red, green and blue" {
  image = Image { width: 1, height: 2, pixels: [rgb(0.0, 0.5, 1.0), rgb(-1.0, 2.0, 0.2)] }
  expect image.to_ppm() == concat(["P6\n1 2\n255\n", [0, 128, 255, 0, 255, 51]])
}

test "a sample blends neighbors, and stops at the edges" {
  image = Image.painted(2, 1, (x, _) => gray(x - 0.5))
  expect image.sample(0.5, 0.5) == gray(0.5)
  expect image.sample(-3.0, 9.0) == gray(0.0) and image.sample(3.0, -9.0) == gray(1.0)
}

test "a blur spreads a point evenly" {
  blurred =
    Image.painted(5, 5, (x, y) => gray(if x == 2.5 and y == 2.5 { 81.0 } else { 0.0 })).blurred(1)
  expect blurred.pixels[10..15].map(pixel => pixel.r) == [3.0, 6.0, 9.0, 6.0, 3.0]
}
