// Follows what's going wrong with a pump's strokes, so that each mishap is recorded as it begins.
import ./bench { Bench, Flow }
import ./pump { Pump }

// The vessel that the pump draws air from, and the one that it makes overflow.
pub type Mishaps { empty: Int? = none, overflowing: Int? = none }

pub fn Mishaps.new() -> Mishaps { Mishaps {} }

// Takes in a stroke, and describes each mishap that began with it.
pub fn Mishaps.follow(edit self, flow: Flow, pump: Pump, bench: Bench) -> List<Text> {
  (source, target) = bench.ends(pump.tube, pump.is_reversed)
  var begun = List<Text>()
  if flow.drew_air and @empty != source {
    begun.push("draws air, since {bench.layout.places[source].name} is empty")
  }

  if flow.overflowed and @overflowing != target {
    begun.push("makes {bench.layout.places[target].name} overflow")
  }

  @empty = if flow.drew_air { source } else { none }
  @overflowing = if flow.overflowed { target } else { none }
  begun
}
