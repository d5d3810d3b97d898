// Values whose size is fixed by their type, such as an emulator's pages of memory.
import hamt/history { History }
import ./checks { check }

pub type Page = [u8; 4096]

pub const page_a: Page = [1; 4096]
pub const page_b: Page = [2; 4096]

pub fn add_empty_steps<V: Owned>(edit run: History<Int, V>, count: Int) {
  for _ in 0..count {
    run.record((edit _batch) => {})
  }
}

// The last step has to be `last`, with this many keys, and with `page` under key 7.
pub fn check_last_step<V: Equal + Owned>(
  run: History<Int, V>,
  last: Int,
  key_count: Int,
  page: V,
  written_at: Int,
) {
  check(run.last_step() == last and run.at(last).size() == key_count, "the last step")
  check(run.get(last, 7) is some(found) and found == page, "key 7's page")
  check(run.last_write(last, 7) == written_at, "key 7's last write")
}

// A larger value of a fixed size, which like a page owns no memory.
pub data Frame {
  number: Int = 0,
  registers: [u64; 511] = [0; 511],
  memory: [u8; 12_288] = [0; 12_288],
}

pub const frame_bytes = 16 << 10

// This covers all that a short run holds besides its frames.
pub const other_bytes = 256 << 10
