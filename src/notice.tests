import ./helpers/building { notice_of }

const small = Area { page: 1, left: 10, right: 24, top: 5, bottom: 6 }

fn Notice.corners(self) -> List<(Int, Int)> { @spots.map(spot => (Int(spot.row), Int(spot.left))) }

test "the box grows to hold the text, which is centered" {
  notice = notice_of("Bake sale on Sunday\n10am", small)
  expect notice.area == Area { ..small, bottom: 10 }
  expect notice.corners() == [(6, 12), (6, 17), (7, 12), (7, 15), (8, 15)]
  expect notice_of("Hi", Area { ..small, bottom: 12 }).corners() == [(8, 16)]
}

test "a notice keeps its blank lines and its hashes" {
  expect notice_of("# 4\n\nElm", small).corners() == [(6, 15), (6, 17), (8, 15)]
}

test "a notice has to fit on the page" {
  expect Notice.fit("Hi", Area { ..small, top: 55, bottom: 56 }) is not none
  expect Notice.fit("Hi", Area { ..small, top: 56, bottom: 57 }) is none
  expect Notice.fit("word\n".repeat(100), small) is none
  expect Notice.fit("Hi", Area { ..small, right: 21 }) is none
}

test "a snug box follows its text, and a roomy one keeps its height" {
  text = "Bake sale on Sunday"
  snug = notice_of(text, small)
  expect snug.changed(text, Area { ..snug.area, right: 40 })?.area.bottom == 8
  expect snug.changed("Off", snug.area)?.area.bottom == 8
  expect snug.changed(text, Area { ..snug.area, bottom: 8 }) == snug

  roomy = snug.changed(text, Area { ..snug.area, bottom: 10 }) else panic("it fits")
  expect roomy.changed(text, Area { ..roomy.area, right: 40 })?.area.bottom == 10
}
