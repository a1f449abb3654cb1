// One cell of the wetland, and what may be built on it.
import json { Json }
import ./wetland { Ground, Height, Level }

pub const basket_cost = 4

// A basket stands this many steps tall, so a flood goes over one that's in a deep channel.
const basket_height = 3

// The height of a channel's bed.
pub type Bed = Int where 0 <= it <= 1

// The height of a dam's top. Dams are low, and a flood goes over all of them.
pub type Crest = Int where 2 <= it <= 3

// The width of the gaps in a basket's weave, in centimeters.
pub type Gap = Int where 1 <= it <= 6

pub type Stonework = untouched | channel(Bed) | dam(Crest)
pub type Change = cut(Bed) | raise(Crest) | set_basket(Gap) | dig_pond | clear
pub Change is Json

pub table Refusal | reason: Str {
  open_water      | "Nothing can be built in the lake or the sea."
  deep_enough     | "This is already as deep as that channel would be."
  high_enough     | "This ground is already as high as that dam would be."
  needs_channel   | "A basket needs a creek or a channel to sit in."
  river_too_wide  | "The river is too wide for a basket. Use the creek, or cut a channel."
  needs_land      | "A pond needs marsh, flats or a stony rise. Dig it beside the water."
  occupied        | "Something else is built here. Remove it first."
  no_work_left    | "There aren't enough work days left. Remove something to get its days back."
}

// A pond isn't stonework, since the water and the eels go by as if it weren't there.
pub data Site {
  ground: Ground,
  stonework: Stonework = :untouched,
  basket: Gap? = none,
  has_pond: Bool = false,
}

pub fn pond_cost(ground: Ground) -> Int {
  if ground == :rise { 6 } else { 3 }
}

// The height that water has to top to cover this site.
pub fn Site.floor(self) -> Height {
  match @stonework {
    :untouched => @ground.height
    :channel(bed) => bed
    :dam(crest) => crest
  }
}

// It takes a day's work to lower or raise the ground by a step.
pub fn Site.cost(self) -> Int {
  claim 0 <= result <= 8

  if @has_pond { return pond_cost(@ground) }
  (@floor() - @ground.height).abs() + (if @basket is none { 0 } else { basket_cost })
}

pub fn Site.has_reeds(self) -> Bool { @ground == :marsh and @stonework == :untouched }

pub fn Site.has_drowned_basket(self, level: Level) -> Bool {
  claim result == (@basket is not none and level == :flood and @floor() == 0)

  @basket is not none and level.height - @floor() > basket_height
}

pub fn Site.is_bare(self) -> Bool { self == Site { ground: @ground } }

// Channels go down, dams go up, baskets sit in a creek or a channel, and a pond is alone on land.
pub fn Site.is_sound(self) -> Bool {
  if @has_pond {
    return @ground is :marsh | :flat | :rise and @stonework == :untouched and @basket is none
  }

  match @stonework {
    :untouched => @basket is none or @ground == :creek
    :channel(bed) => bed < @ground.height
    :dam(crest) => crest > @ground.height and @basket is none and @ground is not (:lake | :sea)
  }
}

// Clearing takes away the basket if there's one, and otherwise the stonework or the pond.
pub fn Site.after(self, change: Change) -> Site fails Refusal {
  claim if succeeds { result.ground == @ground }
  claim if succeeds and @is_sound() { result.is_sound() }
  claim if succeeds {
    match change {
      :cut(bed) => result.floor() == bed and result.basket == @basket
      :raise(crest) => result.floor() == crest
      :set_basket(gap) => result.basket == gap and result.floor() == @floor()
      :dig_pond => result == Site { ..self, has_pond: true }
      :clear => result.basket is none
        and result.has_pond == (@has_pond and @basket is not none)
        and result.floor() == (if @basket is none { @ground.height } else { @floor() })
    }
  }

  claim if change == :dig_pond {
    succeeds
      == (@ground is :marsh | :flat | :rise
        and @stonework == :untouched
        and @basket is none
        and not @has_pond)
  }

  claim if @has_pond { succeeds == (change == :clear) }

  if change != :clear and @ground is :lake | :sea { fail Refusal.open_water }
  if change != :clear and @has_pond { fail Refusal.occupied }
  match change {
    :cut(bed) => {
      if @stonework is :dam(_) { fail Refusal.occupied }
      if bed >= @ground.height { fail Refusal.deep_enough }
      Site { ..self, stonework: :channel(bed) }
    }
    :raise(crest) => {
      if @stonework is :channel(_) or @basket is not none { fail Refusal.occupied }
      if crest <= @ground.height { fail Refusal.high_enough }
      Site { ..self, stonework: :dam(crest) }
    }
    :set_basket(gap) => {
      if @stonework is :dam(_) { fail Refusal.occupied }
      if @ground == :river { fail Refusal.river_too_wide }
      if @ground != :creek and @stonework == :untouched { fail Refusal.needs_channel }
      Site { ..self, basket: gap }
    }
    :dig_pond => {
      if @ground is :river | :creek { fail Refusal.needs_land }
      if not @is_bare() { fail Refusal.occupied }
      Site { ..self, has_pond: true }
    }
    :clear if @basket is not none => Site { ..self, basket: none }
    :clear => Site { ground: @ground }
  }
}
