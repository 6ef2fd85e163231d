// Spreads words of levels outward from the boat, which runs sixty-four searches as one.
//
// At each level, most of a city is one body of water, and a boat that can get into it can go to the
// same places wherever it starts. So that part is spread once, and kept up to date. When the boat
// moves, its levels are only spread through what lies outside.
//
// This file says what has to be done for each change, and the parts below do it.

part core, feeds, pocket, split
part proofs/reach, proofs/closures, proofs/feeds, proofs/split

import masks { bitmask_x64 }
import ./gate { Gate, levels_unless, no_entry, no_exit, shut }
import ./graph { Node, slot_count }
import ./levels { Level, Levels, all_levels, has_level, level_count, same_levels }
import ./proofs/lists { is_among }
import ./proofs/walks {
  carries_on, has_steps_of, is_mirrored, is_open, is_step, keeps_walks, lacks_canal, leads,
  leads_back, leads_further, leads_on, leads_to_itself, stays_inside, steps_back, two_way_is_open,
}
import ./trail { Trail }

// The levels at which a node is in each part of the city. Between calls, `core` has no level in
// common with the other two.
data Words {
  // For each level, one whole group of nodes that two-way canals join. Any group, or none, would
  // give the right answers, but a large one saves the most work.
  core: Levels = 0,

  // What else can be reached from the core, by way of a one-way canal.
  fringe: Levels = 0,

  // What the boat can reach without going into the core.
  pocket: Levels = 0,
}

// The two parts that are outside the core.
type Zone = fringe | pocket

inline fn Zone.other(self) -> Zone {
  if self is :fringe { :pocket } else { :fringe }
}

inline fn Words.levels_in(self, zone: Zone) -> Levels {
  if zone is :fringe { @fringe } else { @pocket }
}

inline fn Words.add(edit self, zone: Zone, levels: Levels) {
  if zone is :fringe { @fringe |= levels } else { @pocket |= levels }
}

pub type Reach {
  words: List<Words>,
  pub readonly origin: u32,

  // Where the nodes outside the core get their levels from.
  fringe_feeds: Feeds,
  pocket_feeds: Feeds,

  // Has every node that's in the pocket.
  pocket: List<u32> = [],

  // The levels at which the boat gets to the core.
  joined: Levels = 0,

  // A few nodes where the pocket was last seen to run into the core. They only affect speed.
  mouths: List<u32> = [],
}

pub fn Reach.new(nodes: [Node], origin: u32) -> Reach {
  proved require is_mirrored(nodes) and nodes.size <= 1 << 32

  claim result.is_right(nodes, origin)

  var reach = Reach {
    words: List.filled(nodes.size, Words {}),
    origin,
    fringe_feeds: Feeds.new(nodes.size),
    pocket_feeds: Feeds.new(nodes.size),
  }

  choose_core(edit reach.words, nodes)
  every_node = List.filled_by(nodes.size, node => u32(node))
  spread_fringe(edit reach.words, edit reach.fringe_feeds, nodes, Trail.new(every_node))
  reach.find_pocket(nodes, origin)
  reach
}

pub inline fn Reach.levels_at(self, node: u32) -> Levels {
  claim every level: Level { has_level(result, level) == @has(level, node) }
  claim result == @word_at(node)

  words = @words[node]
  ((words.core | words.fringe) & @joined) | words.pocket
}

pub fn Reach.move_to(edit self, nodes: [Node], origin: u32) {
  proved require @is_right(nodes, @origin)

  claim @is_right(nodes, origin)

  @find_pocket(nodes, origin)
}

// Catches up with the opening of a canal between two nodes.
pub fn Reach.gain_canal(
  edit self,
  nodes: [Node],
  a: u32,
  b: u32,
  levels: ProofOnly<Levels>,
  old_nodes: ProofOnly<[Node]>,
) {
  proved require @is_right(old_nodes, @origin)
    and is_mirrored(nodes)
    and lacks_canal(old_nodes, nodes, a, b, levels)

  claim @is_right(nodes, old @origin)

  spec old_words = @words
  proof opening_is_sound(@words, nodes, old_nodes, a, b, levels)
  grown = spread_core(edit @words, nodes, [a, b])
  proof change_is_local(
    @fringe_feeds,
    @words,
    old_words,
    nodes,
    old_nodes,
    :fringe,
    all_levels,
    grown.all(),
  )
  spread_fringe(edit @words, edit @fringe_feeds, nodes, Trail.new(grown.all()))
  @mend_pocket(nodes, grown.all(), proof_only(old_words), old_nodes)
}

// Catches up with the closing of a canal between two nodes, which was passable at these levels.
pub fn Reach.lose_canal(
  edit self,
  nodes: [Node],
  a: u32,
  b: u32,
  levels: Levels,
  old_nodes: ProofOnly<[Node]>,
) {
  proved require @is_right(old_nodes, @origin)
    and is_mirrored(nodes)
    and lacks_canal(nodes, old_nodes, a, b, levels)

  claim @is_right(nodes, old @origin)

  spec old_words = @words
  changed = split_core(edit @words, nodes, a, b, levels & @words[a].core & @words[b].core)
  proof cut_is_sound(old_words, @words, nodes, old_nodes, a, b, levels)
  proof change_is_local(
    @fringe_feeds, @words, old_words, nodes, old_nodes, :fringe, all_levels, changed,
  )

  var suppliers = Trail.new([])
  @fringe_feeds.cut_back(
    edit @words,
    nodes,
    :fringe,
    changed,
    edit suppliers,
    proof_only(all_levels),
  )
  spread_fringe(edit @words, edit @fringe_feeds, nodes, suppliers)
  @mend_pocket(nodes, changed, proof_only(old_words), old_nodes)
}

// Spreads the fringe from the nodes that are waiting.
fn spread_fringe(edit words: [Words], edit feeds: Feeds, nodes: [Node], take trail: Trail) {
  proved require has_core(words, nodes) and feeds.is_grown(words, nodes, :fringe)
  proved require every at in 0..nodes.size {
    trail.is_waiting(at) or zone_is_spread(words, nodes, :fringe, all_levels, at, slot_count)
  }

  claim has_city(words, feeds, nodes) and only_zone_differs(words, old words, :fringe)

  // The fringe starts from the core, so it's joined to that at every level, and unlike the pocket
  // it learns nothing by running into it.
  var joined = all_levels
  feeds.spread(edit words, nodes, :fringe, edit trail, edit joined)
  proof core_is_unchanged(words, old words, nodes, :fringe)
}
