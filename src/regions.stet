// How a study divides a text into regions.
import bytes { Bytes }
import ./rejection { Rejection }
import ./units { Name }

pub const max_regions = 2_000

// The words from index `first` to index `last`, inclusive.
pub data Region { name: Name, first: Size, last: Size } where first <= last

// A text's place in a study.
pub type Definition {
  pub readonly item: Name,
  pub readonly condition: Name,
  pub readonly regions: List<Region>,
}

pub Definition is Bytes

pub fn Definition.new(item: Name, condition: Name, take regions: List<Region>) -> Definition
    fails Rejection {
  is_in_order = every i in 1..regions.size { regions[i - 1].last < regions[i].first }
  names = Set.of(regions.map(region => region.name))
  if not is_in_order or names.size < regions.size { fail :bad }
  Definition { item, condition, regions }
}

pub fn Definition.fits(self, word_count: Size) -> Bool {
  @regions.all(region => region.last < word_count)
}
