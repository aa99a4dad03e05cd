// Lays out a member's scores as one list of numbers, for the arithmetic. Every option has a slot,
// feature by feature. If the study asks about buying, one more follows, for what she would pay.
import ./study { Study }

// `starts` has the slot where each feature's options start, and then the one where the last's end.
pub type Layout { starts: List<Int>, has_pay_slot: Bool }

pub Layout is Equal

pub fn Layout.new(study: Study) -> Layout {
  var starts: List<Int> = [0], end = 0
  for feature in study.design.features {
    end += feature.options.size
    starts.push(end)
  }

  Layout { starts, has_pay_slot: study.ask_to_buy }
}

pub fn Layout.feature_count(self) -> Size { @starts.size - 1 }
pub fn Layout.option_count(self) -> Size { @starts[@feature_count()] }

pub fn Layout.size(self) -> Size {
  @option_count() + if @has_pay_slot { 1 } else { 0 }
}

pub fn Layout.slot_of(self, feature: Size, option: u8) -> Int { @starts[feature] + option }

pub fn Layout.pay_slot(self) -> Int? {
  if @has_pay_slot { @option_count() } else { none }
}

// Where this feature's slots start, and where they end.
pub fn Layout.span_of(self, feature: Size) -> (Int, Int) {
  (@starts[feature], @starts[feature + 1])
}

// Returns a value for each slot. `for_option` is given the position of the option's feature.
pub fn Layout.by_slot<T: Copy>(self, for_option: fn(Size) -> T, for_pay: T) -> List<T> {
  var values = List<T>()
  values.reserve(@size())
  for feature in 0..@feature_count() { values.grow_to(@starts[feature + 1], for_option(feature)) }
  if @has_pay_slot { values.push(for_pay) }
  values
}
