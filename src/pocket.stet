// Finds a reach's pocket when the boat moves, and mends it when a canal opens or closes.

part of reach

// Up to this size, it's quicker to spread a pocket again than to mend it.
const small_pocket = 256

fn Reach.find_pocket(edit self, nodes: [Node], origin: u32) {
  proved require has_city(@words, @fringe_feeds, nodes) and @pocket_feeds.onward.size == nodes.size
  proved require lists_pocket(@words, @pocket)
    and every node in 0..nodes.size { is_among(@pocket, node) or @pocket_feeds.is_idle(node) }

  claim @is_right(nodes, origin)

  clear_pocket(edit @words, edit @pocket_feeds.onward, @pocket)
  var trail = Trail.new([origin]), joined = @words[origin].core
  @words[origin].pocket = ~joined
  @pocket_feeds.root = proof_only(Int(origin))
  prove @pocket_feeds.is_tree(@words, nodes, :pocket)
  @pocket_feeds.spread(edit @words, nodes, :pocket, edit trail, edit joined)
  prove lists_pocket(@words, trail.all())
  @pocket = trail.into_list()
  proof city_is_unchanged(@words, old @words, @fringe_feeds, nodes)
  @origin = origin
  @joined = joined
}

inline fn clear_pocket(edit words: [Words], edit onward: [[Levels; slot_count]], pocket: [u32]) {
  proved require onward.size == words.size

  claim is_cleared(words, old words, onward, old onward, pocket)

  for node in pocket {
    words[node].pocket = 0
    onward[node] = no_feeds
  }
}

// Catches up with changes to some nodes' gates, or to their levels in the core. The old words and
// nodes are those from before the canal opened or closed.
fn Reach.mend_pocket(
  edit self,
  nodes: [Node],
  changed: [u32],
  old_words: ProofOnly<[Words]>,
  old_nodes: ProofOnly<[Node]>,
) {
  proved require has_city(@words, @fringe_feeds, nodes) and @has_pocket(old_words, old_nodes)
  proved require has_same_pocket(@words, old_words)
    and differs_only_at(@words, old_words, nodes, old_nodes, :pocket, @origin, changed)

  claim @is_right(nodes, old @origin)

  is_touched = changed.any(node => {
    node == @origin or @words[node].pocket != 0 or nodes[node].to.any(to => @words[to].pocket != 0)
  })

  if not is_touched {
    proof pocket_is_untouched(self, old_words, nodes, old_nodes, changed)
    return
  }

  if @pocket.size <= small_pocket { return @find_pocket(nodes, @origin) }

  seat_pocket(edit @words, @origin, changed)
  proof change_is_local(
    @pocket_feeds, @words, old_words, nodes, old_nodes, :pocket, @joined, changed,
  )
  var grown = Trail.new(changed), joined = @joined
  @pocket_feeds.cut_back(edit @words, nodes, :pocket, changed, edit grown, proof_only(joined))
  @pocket_feeds.spread(edit @words, nodes, :pocket, edit grown, edit joined)
  proof city_is_unchanged(@words, old @words, @fringe_feeds, nodes)

  // The pocket has only gained nodes from the spread, and perhaps the boat's own.
  prove every node in 0..nodes.size {
    every level: Level {
      if in_pocket(@words, level, node) { in_pocket(old_words, level, node) or grown.has(node) }
    }
  }

  add_to_list(edit @pocket, @words, grown.all())

  // `joined` still has any level whose way into the core is gone. The known mouths usually show
  // that there's no such level, which saves going through the whole pocket.
  at_origin = @words[@origin].core
  (@joined, @mouths) = find_mouths(@words, nodes, at_origin, @mouths + grown.all())
  if @joined != joined {
    (@joined, @mouths) = find_mouths(@words, nodes, at_origin, @pocket)
    proof mouths_are_enough(self, nodes, joined)
  }
}

// Takes what has joined the core out of the pocket, and puts the boat in if it has left the core.
inline fn seat_pocket(edit words: [Words], origin: u32, changed: [u32]) {
  claim is_reseated(words, old words, origin, changed)

  for node in changed {
    edit own = words[node]
    own.pocket = (if node == origin { all_levels } else { own.pocket }) & ~own.core
  }
}

// The list of the pocket's nodes has repeats, so it's made afresh whenever it gets long.
fn add_to_list(edit pocket: List<u32>, words: [Words], more: [u32]) {
  proved require every node in 0..words.size {
    every level: Level {
      if in_pocket(words, level, node) { is_among(pocket, node) or is_among(more, node) }
    }
  }

  claim lists_pocket(words, pocket)

  if pocket.size + more.size <= 2 * words.size { return pocket.extend(more) }
  pocket.clear()
  for node, own in words {
    if own.pocket != 0 { pocket.push(u32(node)) }
  }
}

// Adds the levels at which any of these nodes of the pocket leads into the core. It also returns
// the nodes that added one.
fn find_mouths(words: [Words], nodes: [Node], given: Levels, among: [u32]) -> (Levels, List<u32>) {
  claim are_mouths(words, nodes, result.0, given, among)
  claim has_joined(words, nodes, :pocket, result.0, given)

  var joined = given, mouths = List<u32>()
  for done, at in among {
    invariant are_mouths(words, nodes, joined, given, among[..done])

    met = levels_into_core(words, nodes, at)
    if met & ~joined != 0 { mouths.push(at) }
    joined |= met
  }

  (joined, mouths)
}

inline fn levels_into_core(words: [Words], nodes: [Node], at: u32) -> Levels {
  claim every level: Level {
    has_level(result, level) == is_mouth(words, nodes, :pocket, level, at, slot_count)
  }

  node = nodes[at]
  var met: Levels = 0
  for slot in 0..slot_count {
    invariant every level: Level {
      has_level(met, level) == is_mouth(words, nodes, :pocket, level, at, slot)
    }

    met |= words[at].pocket & levels_unless(node.gates[slot], no_exit) & words[node.to[slot]].core
  }

  met
}
