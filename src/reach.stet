// Spreads words of levels outward from the boat, which runs sixty-four searches as one.
//
// At each level, most of a city is one body of water, and a boat that can get into it can go to the
// same places wherever it starts. So that part is spread once, and kept up to date. When the boat
// moves, its levels are only spread through what lies outside.

part feeds
part proofs/reach, proofs/closures, proofs/feeds

import masks { bitmask_x64 }
import ./gate { Gate, levels_unless, no_entry, no_exit, shut }
import ./graph { Node, slot_count }
import ./levels { Level, Levels, all_levels, has_level, level_count, same_levels }
import ./proofs/walks {
  carries_on, has_steps_of, is_mirrored, is_open, is_step, keeps_walks, lacks_canal, leads,
  leads_back, leads_further, leads_on, leads_to_itself, stays_inside, steps_back, two_way_is_open,
}
import ./trail { Trail }

// How hard a new planner looks for a large core.
const hub_count = 8
const sample_size = 61

// Up to this size, it's quicker to spread a pocket again than to mend it.
const small_pocket = 256

// The levels at which a node is in each part of the city. Between calls, `core` has no level in
// common with the other two.
data Words {
  // For each level, one whole group of nodes that two-way canals join. Any group, or none, would
  // give the right answers, but a large one saves the most work.
  core: Levels = 0,

  // What else can be reached from the core, by way of a one-way canal.
  fringe: Levels = 0,

  // What the boat can reach without going into the core.
  pocket: Levels = 0,
}

pub type Reach {
  words: List<Words>,
  pub readonly origin: u32,

  // Where the nodes outside the core get their levels from.
  fringe_feeds: Feeds,
  pocket_feeds: Feeds,

  // Has every node that's in the pocket.
  pocket: List<u32> = [],

  // The levels at which the boat gets to the core.
  joined: Levels = 0,

  // A few nodes where the pocket was last seen to run into the core. They only affect speed.
  mouths: List<u32> = [],
}

pub fn Reach.new(nodes: [Node], origin: u32) -> Reach {
  proved require is_mirrored(nodes) and nodes.size <= 1 << 32

  claim result.is_right(nodes, origin)

  var reach = Reach {
    words: List.filled(nodes.size, Words {}),
    origin,
    fringe_feeds: Feeds.new(nodes.size),
    pocket_feeds: Feeds.new(nodes.size),
  }

  district = nodes.size.ceil_div(hub_count)
  for first in 0..nodes.size by district {
    invariant has_core(reach.words, nodes) and is_only_core(reach.words)

    best = nodes[first..].first_items(district).find_max_by(openness) else panic("it has a node")
    try_hub(edit reach.words, nodes, u32(first + best))
  }

  spread_fringe(
    edit reach.words,
    edit reach.fringe_feeds,
    nodes,
    List.filled_by(nodes.size, node => u32(node)),
  )
  reach.find_pocket(nodes, origin)
  reach
}

// Makes the hub's group the core, at each level where a sample of the nodes says that it's larger.
fn try_hub(edit words: [Words], nodes: [Node], hub: u32) {
  proved require is_mirrored(nodes) and has_core(words, nodes) and is_only_core(words)

  claim has_core(words, nodes) and is_only_core(words)

  var rival = List.filled(nodes.size, Words {}), lead = [0; level_count]
  rival[hub].core = ~words[hub].core
  proof one_node_is_sound(rival, nodes, hub)
  _ = spread_core(edit rival, nodes, [hub])
  for node in 0..nodes.size by nodes.size.ceil_div(sample_size) {
    for level in 0..level_count {
      lead[level] += Int(has_level(rival[node].core, level))
        - Int(has_level(words[node].core, level))
    }
  }

  won = bitmask_x64(level => lead[level] > 0)
  for node, edit own in words { own.core = (own.core & ~won) | (rival[node].core & won) }
  proof mix_is_sound(words, old words, rival, nodes, won)
}

fn openness(node: Node) -> Int {
  node.gates.sum(gate => levels_unless(gate, shut).count_ones())
}

pub inline fn Reach.levels_at(self, node: u32) -> Levels {
  claim every level: Level { has_level(result, level) == @has(level, node) }
  claim result == @word_at(node)

  words = @words[node]
  ((words.core | words.fringe) & @joined) | words.pocket
}

pub fn Reach.move_to(edit self, nodes: [Node], origin: u32) {
  proved require @is_right(nodes, @origin)

  claim @is_right(nodes, origin)

  @find_pocket(nodes, origin)
}

fn Reach.find_pocket(edit self, nodes: [Node], origin: u32) {
  proved require has_city(@words, @fringe_feeds, nodes) and @pocket_feeds.onward.size == nodes.size
  proved require is_listed(@words, @pocket)
    and every node in 0..nodes.size { is_among(@pocket, node) or @pocket_feeds.is_idle(node) }

  claim @is_right(nodes, origin)

  clear_pocket(edit @words, edit @pocket_feeds.onward, @pocket)
  var trail = Trail.new([origin]), joined = @words[origin].core
  @words[origin].pocket = ~joined
  @pocket_feeds.root = proof_only(Int(origin))
  prove @pocket_feeds.is_tree(@words, nodes, :pocket)
  @pocket_feeds.spread(edit @words, nodes, :pocket, edit trail, edit joined)
  prove is_listed(@words, trail.all())
  @pocket = trail.into_list()
  proof city_is_unchanged(@words, old @words, @fringe_feeds, nodes)
  @origin = origin
  @joined = joined
}

inline fn clear_pocket(edit words: [Words], edit onward: [[Levels; slot_count]], pocket: [u32]) {
  proved require onward.size == words.size

  claim is_cleared(words, old words, onward, old onward, pocket)

  for node in pocket {
    words[node].pocket = 0
    onward[node] = no_feeds
  }
}

// Catches up with the opening of a canal between two nodes.
pub fn Reach.gain_canal(
  edit self,
  nodes: [Node],
  a: u32,
  b: u32,
  levels: ProofOnly<Levels>,
  before: ProofOnly<[Node]>,
) {
  proved require @is_right(before, @origin)
    and is_mirrored(nodes)
    and lacks_canal(before, nodes, a, b, levels)

  claim @is_right(nodes, old @origin)

  spec was = @words
  proof opening_is_sound(@words, nodes, before, a, b, levels)
  grown = spread_core(edit @words, nodes, [a, b])
  proof change_is_local(@fringe_feeds, @words, was, nodes, before, :fringe, all_levels, grown.all())
  spread_fringe(edit @words, edit @fringe_feeds, nodes, grown.all())
  @mend_pocket(nodes, grown.all(), proof_only(was), before)
}

// Catches up with the closing of a canal between two nodes, which was passable at these levels.
pub fn Reach.lose_canal(
  edit self,
  nodes: [Node],
  a: u32,
  b: u32,
  levels: Levels,
  before: ProofOnly<[Node]>,
) {
  proved require @is_right(before, @origin)
    and is_mirrored(nodes)
    and lacks_canal(nodes, before, a, b, levels)

  claim @is_right(nodes, old @origin)

  spec was = @words
  changed = split_core(edit @words, nodes, a, b, levels & @words[a].core & @words[b].core)
  proof cut_is_sound(was, @words, nodes, before, a, b, levels)
  proof change_is_local(@fringe_feeds, @words, was, nodes, before, :fringe, all_levels, changed)
  mend_fringe(edit @words, edit @fringe_feeds, nodes, changed)
  @mend_pocket(nodes, changed, proof_only(was), before)
}

// Catches up with changes to some nodes' gates, or to their levels in the core.
fn Reach.mend_pocket(
  edit self,
  nodes: [Node],
  changed: [u32],
  was: ProofOnly<[Words]>,
  before: ProofOnly<[Node]>,
) {
  proved require has_city(@words, @fringe_feeds, nodes) and @has_pocket(was, before)
  proved require has_same_pocket(@words, was)
    and differs_only_at(@words, was, nodes, before, :pocket, @origin, changed)

  claim @is_right(nodes, old @origin)

  is_touched = changed.any(node => {
    node == @origin or @words[node].pocket != 0 or nodes[node].to.any(to => @words[to].pocket != 0)
  })

  if not is_touched {
    proof pocket_is_untouched(self, was, nodes, before, changed)
    return
  }

  if @pocket.size <= small_pocket { return @find_pocket(nodes, @origin) }

  seat_pocket(edit @words, @origin, changed)
  proof change_is_local(@pocket_feeds, @words, was, nodes, before, :pocket, @joined, changed)
  var grown = Trail.new(changed), joined = @joined
  @pocket_feeds.mend(edit @words, nodes, :pocket, changed, edit grown, edit joined)
  proof city_is_unchanged(@words, old @words, @fringe_feeds, nodes)

  // The pocket has only gained nodes from the spread, and perhaps the boat's own.
  prove every node in 0..nodes.size {
    every level: Level {
      if in_pocket(@words, level, node) { in_pocket(was, level, node) or grown.has(node) }
    }
  }

  add_to_list(edit @pocket, @words, grown.all())

  // `joined` still has any level whose way into the core is gone. The known mouths usually show
  // that there's no such level, which saves going through the whole pocket.
  at_origin = @words[@origin].core
  (@joined, @mouths) = find_mouths(@words, nodes, at_origin, @mouths + grown.all())
  if @joined != joined {
    (@joined, @mouths) = find_mouths(@words, nodes, at_origin, @pocket)
  }
}

// Takes what has joined the core out of the pocket, and puts the boat in if it has left the core.
inline fn seat_pocket(edit words: [Words], origin: u32, changed: [u32]) {
  claim is_reseated(words, old words, origin, changed)

  for node in changed {
    edit own = words[node]
    own.pocket = (if node == origin { all_levels } else { own.pocket }) & ~own.core
  }
}

// The list of the pocket's nodes has repeats, so it's made afresh whenever it gets long.
fn add_to_list(edit pocket: List<u32>, words: [Words], more: [u32]) {
  proved require every node in 0..words.size {
    every level: Level {
      if in_pocket(words, level, node) { is_among(pocket, node) or is_among(more, node) }
    }
  }

  claim is_listed(words, pocket)

  if pocket.size + more.size <= 2 * words.size { return pocket.extend(more) }
  pocket.clear()
  for node, own in words {
    if own.pocket != 0 { pocket.push(u32(node)) }
  }
}

// Adds the levels at which any of these nodes of the pocket leads into the core. It also returns
// the nodes that added one.
fn find_mouths(words: [Words], nodes: [Node], given: Levels, among: [u32]) -> (Levels, List<u32>) {
  claim are_mouths(words, nodes, result.0, given, among)
  claim has_joined(words, nodes, :pocket, result.0, given)

  var joined = given, mouths = List<u32>()
  for done, at in among {
    invariant are_mouths(words, nodes, joined, given, among[..done])

    met = levels_into_core(words, nodes, at)
    if met & ~joined != 0 { mouths.push(at) }
    joined |= met
  }

  (joined, mouths)
}

inline fn levels_into_core(words: [Words], nodes: [Node], at: u32) -> Levels {
  claim every level: Level {
    has_level(result, level) == is_mouth(words, nodes, :pocket, level, at, slot_count)
  }

  node = nodes[at]
  var met: Levels = 0
  for slot in 0..slot_count {
    invariant every level: Level {
      has_level(met, level) == is_mouth(words, nodes, :pocket, level, at, slot)
    }

    met |= words[at].pocket & levels_unless(node.gates[slot], no_exit) & words[node.to[slot]].core
  }

  met
}

fn spread_core(edit words: [Words], nodes: [Node], starts: [u32]) -> Trail {
  proved require is_mirrored(nodes) and is_tidy(words, nodes) and is_sound(words, nodes)
  proved require every at in 0..nodes.size {
    is_among(starts, at) or core_is_spread(words, nodes, at, slot_count)
  }

  claim has_core(words, nodes) and core_has_grown(words, old words, result)
  claim every start in starts { result.has(start) }

  var trail = Trail.new(starts)
  while trail.pop() is some(from) {
    // The core stays in one piece, and has been spread from every node that isn't waiting.
    invariant is_sound(words, nodes) and core_has_grown(words, old words, trail)
    invariant every start in starts { trail.has(start) }
    invariant every at in 0..nodes.size {
      trail.is_waiting(at) or core_is_spread(words, nodes, at, slot_count)
    }

    here = words[from].core
    node = nodes[from]
    for slot in 0..slot_count {
      invariant is_sound(words, nodes) and core_has_grown(words, old words, trail)
      invariant words[from].core == here and core_is_spread(words, nodes, from, slot)
      invariant every at in 0..nodes.size {
        at == from or trail.is_waiting(at) or core_is_spread(words, nodes, at, slot_count)
      }

      spec before = words
      edit there = words[node.to[slot]]
      gained = here & levels_unless(node.gates[slot], shut) & ~there.core
      there.core |= gained
      there.fringe &= ~gained
      proof step_is_sound(words, before, nodes, from)
      trail.push_if(gained != 0, node.to[slot])
    }
  }

  trail
}

fn spread_fringe(edit words: [Words], edit feeds: Feeds, nodes: [Node], starts: [u32]) {
  proved require has_core(words, nodes) and feeds.is_grown(words, nodes, :fringe)
  proved require every at in 0..nodes.size {
    is_among(starts, at) or zone_is_spread(words, nodes, :fringe, all_levels, at, slot_count)
  }

  claim has_city(words, feeds, nodes) and only_zone_differs(words, old words, :fringe)

  var trail = Trail.new(starts), joined = all_levels
  feeds.spread(edit words, nodes, :fringe, edit trail, edit joined)
  proof core_is_unchanged(words, old words, nodes, :fringe)
}

fn mend_fringe(edit words: [Words], edit feeds: Feeds, nodes: [Node], changed: [u32]) {
  proved require has_core(words, nodes)
    and feeds.is_right_apart_from(words, nodes, :fringe, all_levels, changed)
  proved require every node in 0..nodes.size {
    is_spread_apart_from(words, nodes, :fringe, all_levels, changed, node)
  }

  claim has_city(words, feeds, nodes) and only_zone_differs(words, old words, :fringe)

  var trail = Trail.new([]), joined = all_levels
  feeds.mend(edit words, nodes, :fringe, changed, edit trail, edit joined)
  proof core_is_unchanged(words, old words, nodes, :fringe)
}

// Spreads from the two ends of a closed canal in turn. At each level, either they meet, or one side
// runs out. That's the smaller side, and it leaves the core. Returns the ends, and the nodes that
// have left.
//
// The sides mark where they've been in `fringe` and `pocket`, whose bits are free in the core.
fn split_core(edit words: [Words], nodes: [Node], a: u32, b: u32, levels: Levels) -> List<u32> {
  proved require is_mirrored(nodes) and is_tidy(words, nodes)
  proved require every at in 0..nodes.size {
    core_is_spread(words, nodes, at, slot_count) and words[at].core & words[at].pocket == 0
  }

  proved require every level: Level {
    if has_level(levels, level) { in_core(words, level, a) and in_core(words, level, b) }
  }

  claim is_split(words, old words, nodes, a, b, levels)
  claim is_among(result, a) and is_among(result, b) and has_core_changes(result, words, old words)

  var from_a = Trail.new([a]), from_b = Trail.new([b])
  words[a].fringe |= levels
  words[b].pocket |= levels

  var undecided = levels, lost_a: Levels = 0, lost_b: Levels = 0
  proof ends_lead_to_themselves(nodes, a, b)
  while undecided != 0 {
    invariant every at in 0..words.size { is_marking(words, old words, levels, at) }
    invariant is_side(words, nodes, true, a, from_a) and is_side(words, nodes, false, b, from_b)
    invariant is_advancing(words, nodes, true, undecided, from_a)
      and has_run_out(words, nodes, true, lost_a)
    invariant is_advancing(words, nodes, false, undecided, from_b)
      and has_run_out(words, nodes, false, lost_b)
    invariant every level: Level {
      is_accounted_for(words, a, b, levels, undecided, lost_a, lost_b, level)
    }

    lost_a |= advance_side(edit words, nodes, edit from_a, true, edit undecided, proof_only(a))
    prove has_run_out(words, nodes, true, lost_a) and has_run_out(words, nodes, false, lost_b)
    prove every level: Level {
      is_accounted_for(words, a, b, levels, undecided, lost_a, lost_b, level)
    }

    lost_b |= advance_side(edit words, nodes, edit from_b, false, edit undecided, proof_only(b))
  }

  spec marked = words

  prove every own in marked {
    cleared(cleared(own, lost_a, lost_b), lost_a, lost_b) == cleared(own, lost_a, lost_b)
  }

  var changed: List<u32> = [a, b]
  clear_marks(edit words, edit changed, from_a.all(), lost_a, lost_b)
  clear_marks(edit words, edit changed, from_b.all(), lost_a, lost_b)
  proof marks_are_split(
    words,
    marked,
    old words,
    nodes,
    a,
    b,
    levels,
    lost_a,
    lost_b,
    from_a,
    from_b,
  )

  changed
}

inline fn clear_marks(
  edit words: [Words],
  edit changed: List<u32>,
  side: [u32],
  lost_a: Levels,
  lost_b: Levels,
) {
  claim (old changed).is_prefix_of(changed) and has_core_changes(changed, words, old words)
  claim every node, own in words {
    own
      == if is_among(side, node) {
        cleared((old words)[node], lost_a, lost_b)
      } else {
        (old words)[node]
      }
  }

  for done, node in side {
    invariant every at, own in words {
      own
        == if is_among(side[..done], at) {
          cleared((old words)[at], lost_a, lost_b)
        } else {
          (old words)[at]
        }
    }

    marked = words[node]
    words[node] = cleared(marked, lost_a, lost_b)
    if words[node].core != marked.core { changed.push(node) }
  }
}

// Wipes a node's marks, and takes it out of the core at the levels where its side ran out.
inline fn cleared(words: Words, lost_a: Levels, lost_b: Levels) -> Words {
  Words { core, fringe, pocket } = words
  lost = core & ((fringe & lost_a) | (pocket & lost_b))
  Words { core: core & ~lost, fringe: fringe & ~core, pocket: pocket & ~core }
}

// Spreads one side by one canal, and returns the levels at which it has run out.
inline fn advance_side(
  edit words: [Words],
  nodes: [Node],
  edit trail: Trail,
  is_first: Bool,
  edit undecided: Levels,
  end: ProofOnly<u32>,
) -> Levels {
  proved require is_mirrored(nodes) and words.size == nodes.size
  proved require every at in 0..nodes.size { core_is_spread(words, nodes, at, slot_count) }
  proved require is_side(words, nodes, is_first, end, trail)
    and is_advancing(words, nodes, is_first, undecided, trail)

  claim has_advanced(words, old words, is_first, old undecided)
    and is_side(words, nodes, is_first, end, trail)
  claim is_advancing(words, nodes, is_first, undecided, trail)
    and has_run_out(words, nodes, is_first, result)
  claim keeps_progress(words, old words, nodes, is_first, old undecided)
  claim result & undecided == 0 and has_narrowed(words, undecided | result, old undecided)

  var growing: Levels = 0
  count = trail.waiting().size
  for done in 0..count {
    invariant every at in 0..nodes.size {
      is_spread_or_due(words, nodes, is_first, undecided, growing, trail, count - done, at)
    }

    if undecided == 0 { return 0 }
    from = trail.pop() else panic("it's waiting")
    here = undecided
      & words[from].core
      & (if is_first { words[from].fringe } else { words[from].pocket })
    node = nodes[from]
    for slot in 0..slot_count {
      invariant has_advanced(words, old words, is_first, old undecided)
        and is_side(words, nodes, is_first, end, trail)
      invariant has_narrowed(words, undecided, old undecided)
        and count - done - 1 <= trail.waiting().size
      invariant every level: Level {
        (if has_level(here, level) {
          has_level(old undecided, level) and is_marked(words, is_first, level, from)
        })
          and if has_level(undecided, level) {
            has_level(here, level) == is_marked(words, is_first, level, from)
              and side_passes(words, nodes, is_first, level, from, slot)
          }
      }

      invariant every at in 0..nodes.size {
        at == from
          or is_spread_or_due(
            words,
            nodes,
            is_first,
            undecided,
            growing,
            trail,
            count - done - 1,
            at,
          )
      }

      prove every level: Level {
        if has_level(here, level) and is_open(nodes, shut, level, from, slot) {
          in_core(words, level, node.to[slot]) and leads(nodes, shut, level, end, node.to[slot])
        }
      } by {
        leads_on(nodes, shut, level, end, from, node.to[slot])
      }

      edit there = words[node.to[slot]]
      (own, other) = if is_first {
        (there.fringe, there.pocket)
      } else {
        (there.pocket, there.fringe)
      }

      // `undecided` is read again so that the slots aren't run as a vector, which is slower here.
      gained = here & undecided & levels_unless(node.gates[slot], shut) & ~own
      if is_first { there.fringe |= gained } else { there.pocket |= gained }
      undecided &= ~(gained & other)
      growing |= gained
      trail.push_if(gained != 0, node.to[slot])
    }
  }

  spent = undecided & ~growing
  undecided &= growing
  spent
}
