// A grid without its blanks. An *item* is a cell that has an amount, and items are numbered in the
// grid's order. A few hundred can be spread over millions of cells, so the search only walks items.
import ../model/block { Block }
import ../model/grid { Grid }
import ../model/number { Places }

pub type Items {
  pub readonly amounts: List<Int>,
  pub readonly places: Places,

  // For each axis.
  pub readonly label_counts: List<Size>,
  tiers: List<Tier>,

  cells: List<Size>,
}

// The tiers make a tree. Each divides the groups of the one before by the labels of its own axis,
// and so each group of the last is one item.
data Tier {
  stride: Size,

  // Each group's label.
  labels: List<Size> = [],

  // Where the parts of each earlier group begin, and then where the last one's end.
  offsets: List<Size> = [],
}

pub fn Items.new(grid: Grid) -> Items {
  require grid.size() > 0

  var amounts = List<Int>(), cells = List<Size>()
  for cell, supplied in grid.amounts {
    amounts.push(supplied else continue)
    cells.push(cell)
  }

  label_counts = grid.layout.axes.map(axis => Size(axis.labels.size))
  tiers = List.filled_by(label_counts.size, axis => {
    tier_of(cells, grid.layout.stride(axis), label_counts[axis])
  })

  Items { amounts, places: grid.places, label_counts, tiers, cells }
}

fn tier_of(cells: [Size], stride: Size, label_count: Size) -> Tier {
  var tier = Tier { stride }, last: Int? = none
  for cell in cells {
    group = cell / stride
    if last == group { continue }
    if last.map(it => it / label_count) != group / label_count {
      tier.offsets.push(tier.labels.size)
    }

    tier.labels.push(group % label_count)
    last = group
  }

  tier.offsets.push(tier.labels.size)
  tier
}

pub fn Items.count(self) -> Size { @amounts.size }

// Whether searching once more costs too little to notice.
pub fn Items.is_small(self) -> Bool { @count() <= 500 }

pub inline fn Items.label(self, item: Size, axis: Size) -> Size {
  @cells[item] / @tiers[axis].stride % @label_counts[axis]
}

pub fn Items.position(self, item: Size) -> List<Size> {
  List.filled_by(@tiers.size, axis => @label(item, axis))
}

// Returns the item that differs from this one only by having `label` on one axis, if it isn't
// blank.
pub fn Items.moved(self, item: Size, axis: Size, label: Size) -> Size? {
  cell = @cells[item] + (label - @label(item, axis)) * @tiers[axis].stride
  other = @cells.partition_point(it => it < cell)
  if @cells.get(other) == cell { other } else { none }
}

// Returns the items that are in a block, in order.
pub fn Items.within(self, block: Block) -> List<Size> {
  var groups: List<Size> = [0]
  for axis, tier in @tiers {
    var parts = List<Size>()
    for group in groups {
      (first, end) = (tier.offsets[group], tier.offsets[group + 1])
      match block.choices[axis] {
        :all => for part in first..end { parts.push(part) }
        :only(labels) if end - first == @label_counts[axis] => for label in labels {
          parts.push(first + label)
        }
        :only(labels) => for label in labels {
          part = first + tier.labels[first..end].partition_point(other => other < label)
          if part < end and tier.labels[part] == label { parts.push(part) }
        }
      }
    }

    groups = parts
  }

  groups
}

// Returns the items that would be in a block if it had every label of one axis.
pub fn Items.across(self, block: Block, axis: Size) -> List<Size> {
  var wider = copy block
  wider.choices[axis] = :all
  @within(wider)
}
