// The tool in the player's hand, and how each tool is set.
import ../rules/site { Bed, Change, Crest, Gap }

pub table Tool | label: Str {
  basket       | "Basket"
  channel      | "Channel"
  dam          | "Dam"
  pond         | "Pond"
  remove       | "Remove"
}

pub var tool = Tool.basket

// This starts too fine on purpose, since choosing a gap is the first challenge.
pub var gap: Gap = 2
pub var bed: Bed = 1
pub var crest: Crest = 2

pub live change: Change = match @tool {
  :basket => :set_basket(@gap)
  :channel => :cut(@bed)
  :dam => :raise(@crest)
  :pond => :dig_pond
  :remove => :clear
}

pub fn pick(chosen: Tool) { @tool = chosen }
pub fn set_gap(chosen: Gap) { @gap = chosen }
pub fn set_bed(chosen: Bed) { @bed = chosen }
pub fn set_crest(chosen: Crest) { @crest = chosen }
