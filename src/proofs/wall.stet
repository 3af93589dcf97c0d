// Why the rules for strips' rectangles are the rules for their pictures.
part of wall

proof fn stack_is_wall(tiers: [Tier], groups: [List<Placed>]) {
  require has_groups(tiers, groups), 2 <= groups.sum(pictures => pictures.size) <= 65_535
  require every pictures in groups { is_strip(pictures) }
  claim is_stack(tiers) == is_wall(groups)

  prove every index in 1..tiers.size {
    follows(tiers[index - 1].strip, tiers[index].strip)
      == is_below(groups[index - 1], groups[index])
  }

  prove every i, one in tiers {
    every j, other in tiers {
      matches(groups[i], groups[j])
        == (one.strip.format == other.strip.format and one.strip.left < other.strip.right())
    }
  }
}
