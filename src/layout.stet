// Reads the lines of a scenario that describe liquids, vessels and tubes.
import ./bench { Band, Layout, Liquid, Place, max_density }
import ./device { max_wavelength, min_wavelength }
import ./units
import ./words { Mistake, Words }

// No dye absorbs a million AU.
const max_peak = 1_000_000_000_000

// An instrument's name is also the name of its link, so it can't have a dot or a slash.
const max_name_bytes = 64

fn is_name(word: Str) -> Bool {
  word.size <= max_name_bytes
    and word.get(0) is some(first)
    and first.is_letter()
    and word.bytes.all(c => c.is_letter() or c.is_digit() or c is '_' | '-')
}

pub fn read_new_name(edit words: Words, is_taken: fn(Str) -> Bool) -> Text {
  wanted = "a name of up to {max_name_bytes} letters, digits, - and _ that starts with a letter"
  name: Text = words.choose(wanted, word => if is_name(word) { copy word } else { none })
  if is_taken(name) {
    fail Mistake { message: "the name `{name}` is already in use" }
  }

  name
}

fn find_liquid(layout: Layout, name: Str) -> Int? {
  layout.liquids.find_where(liquid => liquid.name == name)
}

fn find_place(layout: Layout, name: Str) -> Int? {
  layout.places.find_where(place => place.name == name)
}

pub fn read_liquid(edit words: Words, layout: Layout) -> Int {
  words.choose("a liquid from an earlier line", word => find_liquid(layout, word))
}

pub fn read_place(edit words: Words, layout: Layout) -> Int {
  words.choose("a vessel or a tube from an earlier line", word => find_place(layout, word))
}

// Reads a place whose mixture is to be measured. One with no room would always look clean, whatever
// flowed through it.
pub fn read_sampled_place(edit words: Words, layout: Layout) -> Int {
  at = read_place(edit words, layout)
  place = layout.places[at]
  if place.kind is :floor or place.capacity > 0 { return at }
  fail Mistake {
    message: "{place.name} has no volume, so there's never a mixture in it to measure",
  }
}

pub fn read_vessel(edit words: Words, layout: Layout) -> Int {
  words.choose("a vessel from an earlier line", word => {
    layout.places.find_where(place => place.name == word and place.kind is :vessel)
  })
}

pub fn read_tube(edit words: Words, layout: Layout) -> Int {
  words.choose("a tube from an earlier line", word => {
    layout.places.find_where(place => place.name == word and place.kind is :tube(_, _))
  })
}

pub fn read_wavelength(edit words: Words) -> Int {
  words.between(:wavelength, min_wavelength, max_wavelength)
}

// liquid NAME [density D] [absorbs A at WAVELENGTH [width W]]...
pub fn add_liquid(edit layout: Layout, edit words: Words) {
  var liquid = Liquid {
    name: read_new_name(edit words, name => find_liquid(layout, name) is not none),
  }

  while not words.is_done() {
    if words.option("density") {
      liquid.density = words.between(:density, 1, max_density)
    } else if words.accept("absorbs") {
      peak = words.between(:absorbance, 0, max_peak)
      words.need("at")
      center = read_wavelength(edit words)
      width = if words.accept("width") {
        words.between(:wavelength, 1, max_wavelength)
      } else {
        40_000
      }

      liquid.bands.push(Band { peak, center, width })
    } else {
      fail words.unexpected("`density` or `absorbs`")
    }
  }

  layout.liquids.push(liquid)
}

// vessel NAME CAPACITY [tare MASS] [holds VOLUME LIQUID [and VOLUME LIQUID]...]
pub fn add_vessel(edit layout: Layout, edit words: Words) {
  name = read_new_name(edit words, word => find_place(layout, word) is not none)
  var vessel = Place { name, kind: :vessel, capacity: words.amount(:volume) }
  while not words.is_done() {
    if words.option("tare") {
      vessel.tare = words.amount(:mass)
    } else if words.option("holds") {
      fill(edit vessel, layout, edit words)
    } else {
      fail words.unexpected("`tare` or `holds`")
    }
  }

  layout.places.push(vessel)
}

// tube NAME from VESSEL to VESSEL [volume VOLUME] [holds ...]
pub fn add_tube(edit layout: Layout, edit words: Words) {
  name = read_new_name(edit words, word => find_place(layout, word) is not none)
  words.need("from")
  from = read_vessel(edit words, layout)
  words.need("to")
  to = read_vessel(edit words, layout)
  var tube = Place { name, kind: :tube(from, to) }
  if words.accept("volume") { tube.capacity = words.amount(:volume) }
  if words.accept("holds") { fill(edit tube, layout, edit words) }
  layout.places.push(tube)
}

fn held(place: Place) -> Int { place.holds.sum(((_, volume)) => volume) }

fn fill(edit place: Place, layout: Layout, edit words: Words) {
  while place.holds.is_empty() or words.accept("and") {
    volume = words.amount(:volume)
    place.holds.push((read_liquid(edit words, layout), volume))
    if held(place) > place.capacity {
      fail Mistake {
        message: "{place.name} has room for only {units.Dimension.volume.show(place.capacity)}",
      }
    }
  }

  if layout.places.sum(other => held(other)) + held(place) > units.max_amount {
    fail Mistake { message: "a bench can hold at most 1000 L of liquid in all" }
  }
}
