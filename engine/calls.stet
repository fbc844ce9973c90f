// Gives each distinct call, meaning a formula and its arguments, a small number.
//
// It's a hash table with linear probing over flat lists, so a call costs no allocation of its own.

// Ids count up from 0, and a removed call's id is used again.
pub type CallId = distinct u32

type Identity { formula: u32, arity: u32, first_argument: u32 }

// Keeping the hash here lets a probe pass over other calls without loading them.
type Slot { hash: u32, call: CallId }

const no_call = CallId(0xffff_ffff)
const empty_slot = Slot { hash: 0, call: no_call }

pub type CallTable {
  pub readonly size: Size,
  // There's a power of two of these, and at most three quarters are full.
  slots: List<Slot>,
  identities: List<Identity>,
  all_arguments: List<Int>,
  // Removed ids, by arity. An id keeps its room in `all_arguments` for the next call to use it.
  vacant: List<List<CallId>>,
}

pub fn CallTable.new() -> CallTable {
  slots = List.filled(16, empty_slot)
  CallTable { size: 0, slots, identities: [], all_arguments: [], vacant: [] }
}

pub inline fn CallTable.formula(self, call: CallId) -> u32 { @identities[Int(call)].formula }

pub inline fn CallTable.arguments(self, call: CallId) -> [Int] {
  identity = @identities[Int(call)]
  @all_arguments[identity.first_argument..Int(identity.first_argument) + identity.arity]
}

// Returns a call's id, and whether the call had to be added.
pub fn CallTable.find_or_add(edit self, formula: u32, arguments: [Int]) -> (CallId, Bool) {
  hash = hash_of(formula, arguments)
  var at = @home(hash)
  while @slots[at].call != no_call {
    slot = @slots[at]
    if slot.hash == hash and @formula(slot.call) == formula and @arguments(slot.call) == arguments {
      return (slot.call, false)
    }

    at = @after(at)
  }

  call = @store(formula, arguments)
  @slots[at] = Slot { hash, call }
  @size += 1
  if @size * 4 > @slots.size * 3 { @grow() }
  (call, true)
}

pub fn CallTable.remove(edit self, call: CallId) {
  var gap = @home(hash_of(@formula(call), @arguments(call)))
  while @slots[gap].call != call {
    if @slots[gap].call == no_call { panic("a call was removed twice") }
    gap = @after(gap)
  }

  // Later slots move back into the gap, unless that would put them before their homes. With no
  // tombstones, lookups stay as quick after any number of amendments.
  var at = @after(gap)
  while @slots[at].call != no_call {
    if @distance(@home(@slots[at].hash), at) >= @distance(gap, at) {
      @slots[gap] = @slots[at]
      gap = at
    }

    at = @after(at)
  }

  @slots[gap] = empty_slot
  @size -= 1

  arity = @identities[Int(call)].arity
  while @vacant.size <= arity { @vacant.push([]) }
  @vacant[arity].push(call)
}

fn CallTable.store(edit self, formula: u32, arguments: [Int]) -> CallId {
  if arguments.size < @vacant.size and @vacant[arguments.size].pop() is some(call) {
    edit identity = @identities[Int(call)]
    identity.formula = formula
    for at, argument in arguments { @all_arguments[identity.first_argument + at] = argument }
    return call
  }

  first_argument = u32(@all_arguments.size)
  @identities.push(Identity { formula, arity: u32(arguments.size), first_argument })
  for argument in arguments { @all_arguments.push(argument) }
  CallId(u32(@identities.size - 1))
}

fn CallTable.grow(edit self) {
  old_slots = replace(edit @slots, List.filled(@slots.size * 2, empty_slot))
  for slot in old_slots {
    if slot.call == no_call { continue }
    var at = @home(slot.hash)
    while @slots[at].call != no_call { at = @after(at) }
    @slots[at] = slot
  }
}

inline fn CallTable.home(self, hash: u32) -> Int { Int(hash) & (@slots.size - 1) }

inline fn CallTable.after(self, at: Int) -> Int { (at + 1) & (@slots.size - 1) }

inline fn CallTable.distance(self, from: Int, to: Int) -> Int { (to - from) & (@slots.size - 1) }

// Folding each product's halves together spreads arguments that differ only in their high bits.
inline fn hash_of(formula: u32, arguments: [Int]) -> u32 {
  var hash = mix(u64(formula) + 1)
  for argument in arguments { hash = mix(hash ^ u64.wrap(argument)) }
  u32.wrap(mix(hash))
}

inline fn mix(bits: u64) -> u64 {
  golden_ratio: u64 = 0x9e37_79b9_7f4a_7c15
  (bits *% golden_ratio) ^ bits.mul_high(golden_ratio)
}
