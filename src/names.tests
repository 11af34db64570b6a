// Which names are of one kind, and how a kind is labeled.
import random
import ./populations
import ./rig/cameras { frames, leaking_all, named, quick_legs, regularly }
import ./rig/reports { outline }
import ./rig/turns { Turn, capture, encoder, play, watch }

// Returns each population's label and size, if one process has a buffer with each of these names.
fn sizes_of_names(names: [Str]) -> List<(Text, Int)> {
  turns = List.filled_by(names.size, inode => Turn { holder: capture, inode, name: names[inode] })
  populations.of(play(turns, 100)).map(it => (it.label(), Int(it.buffers.size)))
}

expect sizes_of_names(["frame", "audio", "frame", "audio"]) == [("frame", 2), ("audio", 2)]

expect sizes_of_names(["cam-raw", "cam-raw", "cam-jpg", "cam-jpg"])
  == [("cam-raw", 2), ("cam-jpg", 2)]

expect sizes_of_names(["pool0", "pool1", "frame-9.y", "frame-10.uv"])
  == [("pool*", 2), ("frame-*.*", 2)]

expect sizes_of_names(["psm_ab12", "psm_ffee", "psm_9c"]) == [("psm_*", 3)]
expect sizes_of_names(["xQrT", "b7Zk", "é", ""]) == [("*", 4)]
expect sizes_of_names(["h264", "h264"]) == [("h264", 2)]
expect sizes_of_names(["frame-1", "frame-2", "frame-last"]) == [("frame-*", 3)]
expect sizes_of_names(["cam-f1", "cam-f1", "cam-f2", "cam-f2", "cam-f3"]) == [("cam-f*", 5)]
expect sizes_of_names(["shm-0", "shm-0", "shm-xq7z", "shm-k2pw"]) == [("shm-0", 2), ("shm-*", 2)]

test "a * in a pool's name doesn't stand for other names" {
  expect sizes_of_names(["shm-*", "shm-*", "shm-xq", "shm-kp", "shm-zw"]).map(it => it.1) == [2, 3]
  expect sizes_of_names(["*", "*", "xq", "kp", "zw"]).map(it => it.1) == [2, 3]
}

test "every buffer is in one population, whatever its name" (names: List<Text>) {
  expect sizes_of_names(names.map(name => name[..])).sum(it => it.1) == names.size
}

fn counts_of_names(names: [Text]) -> List<Int> {
  sizes_of_names(names.map(name => name[..])).map(it => it.1)
}

// Each # is a buffer's number.
table Piece | text: Str {
  codec     | "h264"
  height    | "1080p"
  camera    | "cam0-"
  counter   | "#"
  dash      | "-"
  plane     | ".y"
}

type Pieces = List<Piece> where it.size <= 3
type Count = Int where 2 <= it <= 12

test "names that differ in a word are apart, wherever their digits stand" (
  before: Pieces,
  after: Pieces,
  pooled: Count,
  lost: Count,
) {
  names = List.filled_by(pooled + lost, index => {
    word = if index < pooled { "pool" } else { "snap" }
    name = before.map(it => it.text).join("") + word + after.map(it => it.text).join("")
    name.replace("#", "{index}")
  })

  expect counts_of_names(names) == [pooled, lost]
}

type Serial = decimal | hex | padded_hex | address | short_hex | long_hex | letters | mixed | uuid

fn scrambled(alphabet: Str, size: Size, edit rng: random.Rng) -> Text {
  var text = ""
  for _ in 0..size { text.push(alphabet[rng.below(alphabet.size)]) }
  text
}

fn Serial.text(self, index: Int, edit rng: random.Rng) -> Text {
  hex_digits = "0123456789abcdef"
  match self {
    :decimal => "{index}"
    :hex => index.hex(1)
    :padded_hex => index.hex(4)
    :address => "0x{(0x7f3e_439e_5000 + index * 0x4_1000).hex(1)}"
    :short_hex => scrambled(hex_digits, 6, edit rng)
    :long_hex => scrambled(hex_digits, 8, edit rng)
    :letters => scrambled("abcdefghijklmnopqrstuvwxyz", 6, edit rng)
    :mixed => scrambled("0123456789abcdefghijklmnopqrstuvwxyz", 6, edit rng)
    :uuid => [8, 4, 4, 4, 12].map(size => scrambled(hex_digits, size, edit rng)).join("-")
  }
}

test "a series is one population whatever its serials, and leaves out a pool beside it" (
  seed: u32,
) {
  set_time_limit(120s)
  var rng = random.new(seed)
  for serial in Serial.all {
    form = ["shm-#", "shm-#-y", "nv12-snap_#", "shm#"][rng.below(4)]
    pool_name = form.replace("#", ["pool", "frames", "ref720"][rng.below(3)])
    pooled = 3 + rng.below(6)
    lost = 100 + rng.below(200)
    series = List.filled_by(lost, index => form.replace("#", serial.text(index, edit rng)))
    counts = counts_of_names(List.filled(pooled, pool_name) + series)
    expect (serial, form, counts) == (serial, form, [pooled, lost])
  }
}

fn mixed_series() -> List<Text> {
  var rng = random.new(1)
  List.filled_by(100, index => "shm-{Serial.mixed.text(index, edit rng)}")
}

test "serials may come in pairs, or be drawn twice" {
  expect counts_of_names(mixed_series() + mixed_series()) == [200]
  expect counts_of_names(mixed_series() + ["shm-x1y2z3", "shm-x1y2z3"]) == [102]
}

test "a pool's names aren't serials for being as long" {
  expect counts_of_names(mixed_series() + ["shm-frames", "shm-frames"]) == [100, 2]
  expect counts_of_names(mixed_series() + List.filled_by(8, index => "shm-frame{index}"))
    == [100, 8]
}

table Beginnings | first: Str    | second: Str {
  unlike         | "refpool"     | "snapshot"
  same_length    | "refpool"     | "snapbuf"
  short          | "ref"         | "tmp"
  same_start     | "framepool"   | "frameleak"
  after_a_word   | "cam-refpool" | "cam-snapshot"
  underscored    | "cam_refpool" | "cam_snapshot"
  with_numbers   | "h264pool"    | "nv12snap"
  not_ascii      | "réserve"     | "résidu"
}

table Alphabet | text: Str {
  mkstemp      | "abcdefghijklmnopqrstuvwxyz0123456789_"
  both_cases   | "abcdefghijklmnopqrstuvwxyzABCDEFGHIJKLMNOPQRSTUVWXYZ0123456789"
  lowercase    | "abcdefghijklmnopqrstuvwxyz"
}

type Pooled = Int where 8 <= it <= 16
type Lost = Int where 8 <= it <= 300

test "two series with random endings are two populations, however they begin" (
  beginnings: Beginnings,
  alphabet: Alphabet,
  pooled: Pooled,
  lost: Lost,
  seed: u32,
) {
  var rng = random.new(seed)
  names = List.filled_by(pooled + lost, index => {
    beginning = if index < pooled { beginnings.first } else { beginnings.second }
    beginning + scrambled(alphabet.text, 8, edit rng)
  })

  expect counts_of_names(names) == [pooled, lost]
}

fn named_series(beginning: Str, count: Size, seed: Int = 1) -> List<Text> {
  var rng = random.new(seed)
  List.filled_by(count, _ => beginning + scrambled(Alphabet.lowercase.text, 8, edit rng))
}

test "it takes four names to show a beginning, and the other names stay together" {
  expect counts_of_names(named_series("refpool", 3) + named_series("snapshot", 4)) == [3, 4]
  expect counts_of_names(named_series("refpool", 3) + named_series("snapshot", 3)) == [6]
  expect counts_of_names(named_series("refpool", 8) + named_series("", 300)) == [8, 300]
  expect counts_of_names(named_series("frame", 20) + ["reference", "lut", "osd"]) == [20, 3]
}

test "an underscore may be part of an ending, or may set a name apart" {
  leak = named_series("snapshot", 20)
  expect counts_of_names(leak + ["snapshot_k2m9axy", "snapshot_qq7wzpl"]) == [22]
  expect counts_of_names(leak + named_series("snapshot_pool_", 8)) == [20, 8]
  expect counts_of_names(named_series("poolA_", 8) + named_series("poolB_", 8)) == [8, 8]
}

test "a serial that's in the names of four planes isn't a beginning" {
  names =
    named_series("shm-", 30).flat_map(it => ["Y", "U", "V", "A"].map(plane => "{it}-plane{plane}"))
  expect counts_of_names(names) == [120]
}

test "a leak with counters or random endings in its names is one leak" {
  set_time_limit(120s)
  (form, label) = each(
    ("frame-#", "frame-*"),
    ("frame-#-y", "frame-*-y"),
    ("shm-MIXED", "shm-*"),
    ("shm-HEX", "shm-*"),
    ("frame-PAIR", "frame-*"),
  )

  turns = leaking_all(named(frames(quick_legs, regularly(33), first_inode: 100), form), encoder)
    .map(turn => {
      var rng = random.new(turn.inode)
      name = turn.name
        .replace("MIXED", rng.below(36.pow(6)).to_radix(36, 6))
        .replace("HEX", rng.below(1 << 32).hex(8))
        .replace("PAIR", "{turn.inode / 2}")
      Turn { ..turn, name }
    })

  expect outline(watch(turns)).verdicts == ["\"{label}\": GROWING LEAK"]
}
