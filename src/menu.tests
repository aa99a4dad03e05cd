import ./design { Combination, Feature, Option, Pick }
import ./samples { bento_design, every_bento }

test "a menu is a sample of different lunches that can be made" (seed: u32) {
  var rng = random.new(seed)
  menu = draw_menu(bento_design(), Set(), edit rng)
  expect menu.size == 64 and Set.of(menu).size == 64
  expect menu.all(lunch => every_bento().has(lunch))
}

test "each lunch is drawn about equally often" {
  var rng = random.new(1), counts = Map<Lunch, Int>()
  for _ in 0..300 {
    for lunch in draw_menu(bento_design(), Set(), edit rng) { counts.increment(lunch) }
  }

  // Each is expected 300 * 64 / 70 = 274 times, give or take 5.
  expect counts.size == 70 and counts.all((_, count) => 254 <= count <= 294)
}

test "the only two lunches that can be made are found among thousands" (seed: u32) {
  options = List.filled_by(4, at => Option { name: "{at}", ingredients: [] })
  var impossible = List<Combination>(), rng = random.new(seed)
  for feature in 0..5 {
    for option in 0..3 {
      impossible.push(Combination { picks: [Pick { feature: u8(feature), option: u8(option) }] })
    }
  }

  features = List.filled_by(5, at => Feature { name: "{at}", options })
  menu = draw_menu(Design { features, prices: [400, 500], impossible }, Set(), edit rng)
  expect menu.map(lunch => lunch.price).sorted() == [400, 500]
  expect menu.all(lunch => lunch.options == [3, 3, 3, 3, 3])
}

test "a short menu has every lunch that she may be shown" {
  var rng = random.new(1)
  menu = draw_menu(bento_design(), Set.of(["Shrimp", "soy"]), edit rng)
  expected = every_bento().filter(lunch => lunch.options[0] is 0 | 2 and lunch.options[2] != 2)
  expect menu.size == expected.size and Set.of(menu) == Set.of(expected)
  everything = Set.of(bento_design().ingredients().map(name => Text(name)))
  expect draw_menu(bento_design(), everything, edit rng).is_empty()
}

test "a menu that was drawn ahead is only used for the same design and exclusions" {
  (design, no_soy) = (bento_design(), Set<Text>.of(["soy"]))
  var rng = random.new(1)
  drawn = Menu(design, Set(), edit rng)
  expect drawn.lunches_for(design, Set(), edit rng) == drawn.lunches
  expect Set.of(drawn.lunches_for(design, no_soy, edit rng))
    == Set.of(every_bento().filter(lunch => lunch.options[0] != 3))
  expect Set.of(drawn.lunches_for(Design { ..design, prices: [398] }, Set(), edit rng))
    == Set.of(every_bento().filter(lunch => lunch.price == 398))
}

// Just one lunch can be made at 400.
test "a menu has two prices if her lunches do, however few have one of them" (seed: u32) {
  var rng = random.new(seed)
  options = List.filled_by(rng.between(2, 12), at => Option { name: "{at}", ingredients: [] })
  features = List.filled_by(rng.between(1, 3), at => Feature { name: "{at}", options })
  var impossible = List<Combination>()
  for feature in 0..features.size {
    for option in 1..options.size {
      picks: List<Pick> = [Pick { feature: u8(feature), option: u8(option) }]
      impossible.push(Combination { picks, price_below: 500 })
    }
  }

  menu = draw_menu(Design { features, prices: [400, 500], impossible }, Set(), edit rng)
  expect Set.of(menu).size == menu.size == min(options.size.pow(features.size) + 1, 64)
  expect menu.count(lunch => lunch.price == 400) == 1
}
