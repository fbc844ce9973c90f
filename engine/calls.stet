// Gives each distinct call, meaning a formula and its arguments, a small number.
//
// Each formula has a hash table of its own, and takes its ids in runs. So the calls of a formula
// that has few of them lie together, and stay in the cache while those of the others stream by.

// A removed call's id is used again.
pub type CallId = distinct u32

// A record names a call in 31 bits, and keeps the last two numbers for itself.
const most_ids = (1 << 31) - 2
const longest_run = 256

// From its lowest bit, a key has the formula, whether the arguments are spilled, and then either
// the arguments themselves or where they are in `spilled`.
type Key = u64

// A full slot has an id in its low bits. The rest are bits of the hash, which let a probe pass over
// other calls without loading their keys.
const empty_slot: u32 = 0xffff_ffff

// Calls that differ only in the low bits of their last argument tend to be made together, so they
// have neighboring homes. A probe steps over such a group, so that groups don't form long chains.
const group_bits = 4
const stride = (1 << group_bits) + 1
const stride_inverse = 0xf0f0_f0f1  // Modulo 2^32.

type FormulaCalls {
  arity: u32,
  width: u8,  // How many bits of a key each argument has.
  id_mask: u32 = 0,
  count: Size = 0,
  slots: List<u32> = [],  // There's a power of two of these, and at most three quarters are full.
  next_id: u32 = 0,
  end_id: u32 = 0,
}

pub type CallTable {
  pub readonly size: Size,
  formula_bits: u8,
  formulas: List<FormulaCalls>,
  keys: List<Key> = [],
  vacant_ids: List<CallId> = [],
  spilled: List<Int> = [],                      // The arguments that don't fit in their keys.
  vacant_spills: Map<u32, List<Size>> = Map(),  // By arity.
}

pub fn CallTable.new(arities: [u32]) -> CallTable {
  formula_bits = u8(arities.size.bit_width())
  formulas = arities.map(arity => {
    FormulaCalls { arity, width: u8((63 - Int(formula_bits)) / max(Int(arity), 1)) }
  })

  CallTable { size: 0, formula_bits, formulas }
}

// Every id is below this, though some of those aren't in use.
pub inline fn CallTable.id_count(self) -> Size { @keys.size }

pub inline fn CallTable.formula(self, call: CallId) -> u32 {
  u32(@keys[Int(call)] & ((1 << @formula_bits) - 1))
}

pub inline fn CallTable.argument(self, call: CallId, at: Size) -> Int {
  key = @keys[Int(call)]
  if @is_spilled(key) { return @spilled[Int(@contents(key)) + at] }

  FormulaCalls { arity, width, .. } = @formulas[@formula(call)]
  bits = (@contents(key) >> (width * (arity - 1 - at))) & ((1 << width) - 1)
  Int(bits) - bias(width)
}

pub fn CallTable.arguments(self, call: CallId) -> List<Int> {
  List.filled_by(@formulas[@formula(call)].arity, at => @argument(call, at))
}

// Returns a call's id, and whether the call had to be added.
pub inline fn CallTable.find_or_add(edit self, formula: u32, arguments: [Int]) -> (CallId, Bool) {
  if @formulas[formula].is_full(@keys.size) { @rebuild(formula) }

  packed = pack(arguments, @formulas[formula].width)
  key = @key(formula, packed else 0, packed is none)
  hash = if packed is some(bits) { hash_of(bits) } else { hash_of_spilled(arguments) }
  calls = @formulas[formula]
  var at = calls.home(hash)
  while calls.slots[at] != empty_slot {
    if calls.slots[at] & ~calls.id_mask == calls.tag(hash) {
      call = CallId(calls.slots[at] & calls.id_mask)
      is_same = if packed is none { @has_spilled(call, arguments) } else { @keys[Int(call)] == key }
      if is_same { return (call, false) }
    }

    at = calls.after(at)
  }

  call = @take_id(formula)
  @keys[Int(call)] = if packed is none { @key(formula, u64(@spill(arguments)), true) } else { key }
  edit grown = @formulas[formula]
  grown.slots[at] = grown.tag(hash) | u32(call)
  grown.count += 1
  @size += 1
  (call, true)
}

pub fn CallTable.remove(edit self, call: CallId) {
  formula = @formula(call)
  var gap = @formulas[formula].home(@hash(call))
  while @formulas[formula].call_at(gap) != call {
    if @formulas[formula].call_at(gap) is none { panic("a call was removed twice") }
    gap = @formulas[formula].after(gap)
  }

  // Later slots move back into the gap, unless that would put them before their homes. With no
  // tombstones, lookups stay as quick after any number of amendments.
  var at = @formulas[formula].after(gap)
  while @formulas[formula].call_at(at) is some(later) {
    hash = @hash(later)
    edit calls = @formulas[formula]
    if calls.distance(calls.home(hash), at) >= calls.distance(gap, at) {
      calls.slots[gap] = calls.slots[at]
      gap = at
    }

    at = calls.after(at)
  }

  edit shrunk = @formulas[formula]
  shrunk.slots[gap] = empty_slot
  shrunk.count -= 1
  if shrunk.slots.size > 16 * (shrunk.count + 1) { @rebuild(formula) }

  key = @keys[Int(call)]
  if @is_spilled(key) {
    @vacant_spills.get_or_insert(@formulas[formula].arity, []).push(Size(@contents(key)))
  }

  @vacant_ids.push(call)
  @size -= 1
}

inline fn CallTable.take_id(edit self, formula: u32) -> CallId {
  if @vacant_ids.pop() is some(call) { return call }

  edit calls = @formulas[formula]
  if calls.next_id == calls.end_id {
    calls.next_id = u32(@keys.size)
    @keys.grow_by(min(calls.count / 4 + 1, longest_run), 0)
    if @keys.size > most_ids { panic("there are too many calls to number") }
    calls.end_id = u32(@keys.size)
  }

  calls.next_id += 1
  CallId(calls.next_id - 1)
}

// Gives a formula slots to suit the calls that it has, and room in them for larger ids.
fn CallTable.rebuild(edit self, formula: u32) {
  old_slots = @formulas[formula].slots.take()
  old_mask = @formulas[formula].id_mask
  var rebuilt = FormulaCalls {
    ..@formulas[formula],
    id_mask: u32((1 << min((@keys.size + longest_run).bit_width() + 2, 32)) - 1),
    slots: List.filled(4 << (@formulas[formula].count * 2 / 5).bit_width(), empty_slot),
  }

  for slot in old_slots {
    if slot == empty_slot { continue }

    hash = @hash(CallId(slot & old_mask))
    var at = rebuilt.home(hash)
    while rebuilt.slots[at] != empty_slot { at = rebuilt.after(at) }
    rebuilt.slots[at] = rebuilt.tag(hash) | (slot & old_mask)
  }

  @formulas[formula] = rebuilt
}

// Returns where the arguments were put.
fn CallTable.spill(edit self, arguments: [Int]) -> Size {
  if edit @vacant_spills.get(u32(arguments.size)) is some(starts) and starts.pop() is some(start) {
    @spilled[start..start + arguments.size].copy_from(arguments)
    return start
  }

  @spilled.extend(arguments)
  @spilled.size - arguments.size
}

fn CallTable.has_spilled(self, call: CallId, arguments: [Int]) -> Bool {
  @is_spilled(@keys[Int(call)]) and @spilled_arguments(call) == arguments
}

inline fn CallTable.spilled_arguments(self, call: CallId) -> [Int] {
  start = Int(@contents(@keys[Int(call)]))
  @spilled[start..start + @formulas[@formula(call)].arity]
}

inline fn CallTable.hash(self, call: CallId) -> u64 {
  key = @keys[Int(call)]
  if @is_spilled(key) { hash_of_spilled(@spilled_arguments(call)) } else { hash_of(@contents(key)) }
}

inline fn CallTable.key(self, formula: u32, contents: u64, is_spilled: Bool) -> Key {
  (((contents << 1) | u64(is_spilled)) << @formula_bits) | formula
}

inline fn CallTable.is_spilled(self, key: Key) -> Bool { (key >> @formula_bits) & 1 == 1 }

inline fn CallTable.contents(self, key: Key) -> u64 { key >> @formula_bits >> 1 }

// Returns whether there may be no room for another call, or for its id.
inline fn FormulaCalls.is_full(self, id_count: Size) -> Bool {
  @count * 4 >= @slots.size * 3 or id_count >= @id_mask
}

inline fn FormulaCalls.call_at(self, at: Int) -> CallId? {
  if @slots[at] == empty_slot { none } else { CallId(@slots[at] & @id_mask) }
}

inline fn FormulaCalls.tag(self, hash: u64) -> u32 { u32(hash >> 32) & ~@id_mask }

inline fn FormulaCalls.home(self, hash: u64) -> Int { Int.wrap(hash) & (@slots.size - 1) }

inline fn FormulaCalls.after(self, at: Int) -> Int { (at + stride) & (@slots.size - 1) }

// Counts the probes from one slot to another.
inline fn FormulaCalls.distance(self, from: Int, to: Int) -> Int {
  ((to - from) *% stride_inverse) & (@slots.size - 1)
}

// This is added to an argument, so that a small negative one can be packed too.
inline fn bias(width: u8) -> Int { (1 << width) >> 1 }

// Returns none if an argument doesn't fit in this many bits.
inline fn pack(arguments: [Int], width: u8) -> u64? {
  var packed: u64 = 0, all_bits: u64 = 0
  for argument in arguments {
    bits = u64.wrap(argument +% bias(width))
    all_bits |= bits
    packed = (packed <<% width) | bits
  }

  if all_bits >> width == 0 { packed } else { none }
}

inline fn hash_of(packed: u64) -> u64 {
  in_group = packed & ((1 << group_bits) - 1)
  mix(mix(packed >> group_bits)) +% (in_group * 0x1000_0000_0000_0001)
}

fn hash_of_spilled(arguments: [Int]) -> u64 {
  var hash: u64 = 1
  for argument in arguments { hash = mix(hash ^ u64.wrap(argument)) }
  mix(hash)
}

// Folding a product's halves together spreads numbers that differ only in their high bits.
inline fn mix(bits: u64) -> u64 {
  golden_ratio: u64 = 0x9e37_79b9_7f4a_7c15
  (bits *% golden_ratio) ^ bits.mul_high(golden_ratio)
}
