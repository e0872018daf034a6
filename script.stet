// The simulated brush's keyframes, packed so that each holds only what has changed.
//
// A keyframe is a word with its time and a tag, and then the words that the tag calls for. Every
// 16th doesn't depend on those before it, so that any time can be found quickly.

part proofs/script

import ./board { Microseconds }
import ./simulator { Brush, Pose }

// A tag below these has a bit for each of the pose's six numbers that follows.
const away_tag = 64
const whole_tag = 65
const tag_bits = 7

type Tag = u64 where it <= whole_tag

const restart_interval = 16

// The pose is none while the brush is away.
pub data Keyframe { time: Microseconds, pose: Pose? }

const beginning = Keyframe { time: 0, pose: none }

pub type Script {
  words: List<u64> = [away_tag],
  restarts: List<Size> = [0],
  keyframe_count: Size = 1,
  pub readonly last: Keyframe = beginning,
}
  claim @keyframe_count <= @words.size

  // Reading can begin at each restart, and the first is the beginning.
  claim every header in @restarts { header < @words.size and is_packed(@words, header) }
  claim @restarts.size > 0 and @restarts[0] == 0 and @words.size > 0 and @words[0] == away_tag

pub fn Script.new() -> Script {
  claim result.has_leg(Leg.first())

  Script {}
}

// Whether reading can go on from the end of a leg.
pub spec fn Script.has_leg(self, leg: Leg) -> Bool {
  is_packed(@words, leg.cursor.at) and leg.cursor.time == leg.from.time
}

pub fn Script.push(edit self, keyframe: Keyframe) {
  require keyframe.time >= @last.time

  claim @last.time == keyframe.time
  claim every leg: Leg {
    if (old self).has_leg(leg) { @has_leg(leg) }
  }

  spec before = @words
  is_restart = @keyframe_count % restart_interval == 0
  header = @words.size
  @words.push(0)
  tag = if keyframe.pose is some(pose) {
    push_changes(edit @words, if is_restart { none } else { @last.pose }, pose)
  } else {
    away_tag
  }

  @words[header] = header_of(keyframe.time, tag)
  prove every at: Size {
    if is_packed(before, at) { is_packed(@words, at) }
  } by {
    still_packed(before, @words, at)
  }

  if is_restart { @restarts.push(header) }
  @keyframe_count += 1
  @last = keyframe
}

inline fn header_of(time: Microseconds, tag: Tag) -> u64 {
  claim result >> tag_bits == time and tag_of(result) == tag

  (u64(time) << tag_bits) | tag
}

inline fn tag_of(header: u64) -> u64 { header & ((1 << tag_bits) - 1) }

// A bit for each of the pose's words that follows a header.
inline fn changes_of(header: u64) -> u64 {
  claim result < 1 << 10

  tag = tag_of(header)
  if tag == whole_tag { (1 << 10) - 1 } else { tag & (away_tag - 1) }
}

// Returns the tag for the words that it has added.
fn push_changes(edit packed: List<u64>, before: Pose?, pose: Pose) -> Tag {
  claim (old packed).is_prefix_of(packed)
  claim packed.size == old packed.size + changes_of(result).count_ones()

  words = words_of(pose)
  if before is some(known) and words_of(known)[6..] == words[6..] {
    var tag: u64 = 0
    for i, known_word in words_of(known)[..6] {
      invariant tag < u64(1) << i
      invariant packed.size == old packed.size + tag.count_ones()

      if words[i] == known_word { continue }
      tag |= u64(1) << i
      packed.push(words[i])
    }

    return tag
  }

  packed.extend(words)
  whole_tag
}

// Poses are compared by their bits, since == would take -0 for 0.
fn words_of(pose: Pose) -> [u64; 10] {
  Pose { x, y, lift, force, tilt_x, tilt_y, brush } = pose
  [
    x.bits(),
    y.bits(),
    lift.bits(),
    force.bits(),
    tilt_x.bits(),
    tilt_y.bits(),
    u64(brush.id),
    brush.resting_phase.bits(),
    brush.pressed_phase.bits(),
    brush.loudness.bits(),
  ]
}

fn pose_of(words: [u64; 10]) -> Pose {
  Pose {
    x: F64.from_bits(words[0]),
    y: F64.from_bits(words[1]),
    lift: F64.from_bits(words[2]),
    force: F64.from_bits(words[3]),
    tilt_x: F64.from_bits(words[4]),
    tilt_y: F64.from_bits(words[5]),
    brush: Brush {
      id: u8.wrap(words[6]),
      resting_phase: F64.from_bits(words[7]),
      pressed_phase: F64.from_bits(words[8]),
      loudness: F64.from_bits(words[9]),
    },
  }
}

// A place in the script's words, and the keyframe that ends there.
data Cursor { at: Size, time: Microseconds = 0, is_away: Bool = true, pose: [u64; 10] = [0; 10] }

fn Cursor.keyframe(self) -> Keyframe {
  Keyframe { time: @time, pose: if @is_away { none } else { pose_of(@pose) } }
}

fn Script.time_at(self, header: Size) -> Microseconds {
  proved require header < @words.size and is_packed(@words, header)

  Int(@words[header] >> tag_bits)
}

fn Script.step(self, edit cursor: Cursor) {
  proved require cursor.at < @words.size and is_packed(@words, cursor.at)

  claim cursor.at > old cursor.at and is_packed(@words, cursor.at)
  claim cursor.time == @time_at(old cursor.at)

  header = @words[cursor.at]
  spec next = after_keyframe(@words, cursor.at)
  prove is_packed(@words, next)
  cursor.time = @time_at(cursor.at)
  cursor.is_away = tag_of(header) == away_tag
  cursor.at += 1

  var changes = changes_of(header)
  while changes != 0 {
    invariant changes < 1 << 10 and cursor.at + changes.count_ones() == next
    decreases changes

    cursor.pose[changes.trailing_zeros()] = @words[cursor.at]
    cursor.at += 1
    changes &= changes - 1
  }
}

// The way from one keyframe to the next, if the script had a next.
pub type Leg { pub readonly from: Keyframe, pub readonly to: Keyframe?, cursor: Cursor }

pub fn Leg.first() -> Leg { Leg { from: beginning, to: none, cursor: Cursor { at: 1 } } }

pub fn Script.leg_at(self, time: Microseconds) -> Leg {
  restart = @restarts.partition_point(header => @time_at(header) <= time) - 1
  @leg_from(Cursor { at: @restarts[restart] }, time)
}

// The same for a time that isn't before this leg, which saves the search.
pub fn Script.leg_after(self, leg: Leg, time: Microseconds) -> Leg {
  proved require @has_leg(leg) and leg.from.time <= time

  claim @has_leg(result) and result.from.time <= time

  @leg_from(leg.cursor, time)
}

fn Script.leg_from(self, start: Cursor, time: Microseconds) -> Leg {
  proved require is_packed(@words, start.at) and start.time <= time

  claim @has_leg(result) and result.from.time <= time
  claim if result.to is some(next) { time < next.time }

  var cursor = start
  while cursor.at < @words.size and @time_at(cursor.at) <= time {
    decreases @words.size - cursor.at

    @step(edit cursor)
  }

  from = cursor.keyframe()
  if cursor.at == @words.size { return Leg { from, to: none, cursor } }

  var next = copy cursor
  @step(edit next)
  Leg { from, to: next.keyframe(), cursor }
}
