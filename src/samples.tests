// Values that the tests of the plain functions share.
import ./design { Design, Feature, Option }

pub fn bento_design() -> Design {
  fillings = Feature {
    name: "filling",
    options: [
      Option { name: "salmon", ingredients: ["salmon"] },
      Option { name: "tempura", ingredients: ["Shrimp", "wheat"] },
      Option { name: "wagyu", ingredients: ["beef"] },
      Option { name: "tofu", ingredients: ["soy"] },
    ],
  }

  portions = Feature {
    name: "portion",
    options: [Option { name: "small", ingredients: [] }, Option { name: "large", ingredients: [] }],
  }

  extras = Feature {
    name: "extra",
    options: [
      Option { name: "nothing", ingredients: [] },
      Option { name: "omelet", ingredients: ["egg"] },
      Option { name: "shumai", ingredients: ["shrimp", "pork"] },
    ],
  }

  Design { features: [fillings, portions, extras], prices: [398, 498, 598, 698] }
}
