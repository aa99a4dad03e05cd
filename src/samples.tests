// Values that the tests of the plain functions share.
import ./design { Combination, Design, Feature, Lunch, Option, Pick }
import ./study { Study }

pub fn bento_design() -> Design {
  fillings = Feature {
    name: "filling",
    options: [
      Option { name: "salmon", ingredients: ["salmon"] },
      Option { name: "tempura", ingredients: ["Shrimp", "wheat"] },
      Option { name: "wagyu", ingredients: ["beef"] },
      Option { name: "tofu", ingredients: ["soy"] },
    ],
  }

  portions = Feature {
    name: "portion",
    options: [Option { name: "small", ingredients: [] }, Option { name: "large", ingredients: [] }],
  }

  extras = Feature {
    name: "extra",
    options: [
      Option { name: "nothing", ingredients: [] },
      Option { name: "omelet", ingredients: ["egg"] },
      Option { name: "shumai", ingredients: ["Shrimp", "pork"] },
    ],
  }

  impossible = [
    Combination { picks: [Pick { feature: 0, option: 2 }], price_below: 598 },
    Combination { picks: [Pick { feature: 1, option: 0 }, Pick { feature: 2, option: 2 }] },
  ]

  Design { features: [fillings, portions, extras], prices: [398, 498, 598, 698], impossible }
}

// The lunches of `bento_design` that can be made, worked out without the code under test.
pub fn every_bento() -> List<Lunch> {
  var lunches = List<Lunch>()
  for filling in 0..4 {
    for (portion, extra) in [(0, 0), (0, 1), (1, 0), (1, 1), (1, 2)] {
      for price in [398, 498, 598, 698] {
        if filling == 2 and price < 598 { continue }
        lunches.push(Lunch { options: [u8(filling), u8(portion), u8(extra)], price })
      }
    }
  }

  lunches
}

pub fn bento_study() -> Study {
  Study { title: "Bento", design: bento_design(), learning_pairs: 12, test_pairs: 3, points: 50 }
}

pub fn study_of(design: Design) -> Study { Study { ..bento_study(), design } }
pub fn asking_study() -> Study { Study { ..bento_study(), ask_to_buy: true } }
