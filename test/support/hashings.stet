// Hash functions from a good one to the worst. Each test picks those that stress what it checks.
import hamt

pub type Hashing =
  | mixed
  | identity
  | last_digit_only
  // With these two, each key shares its hash with one other.
  | paired
  | mixed_pairs
  | three_values
  | seven_values
  | constant
  // These two are for keys below 256. With `crowded`, half of them share five hashes, and the
  // others have one each, which may share a bucket in the table of keys. With `clustered` the
  // hashes all differ, but their searches start in just a few buckets.
  | crowded
  | clustered

// A store can be given `hash_by(_, hashing)`.
pub fn hash_by(key: Int, hashing: Hashing) -> u32 {
  match hashing {
    :mixed => hamt.hash_int(key)
    :identity => u32(key)
    :last_digit_only => u32(key % 16) << 28
    :paired => u32(key / 2)
    :mixed_pairs => hamt.hash_int(key / 2)
    :three_values => u32(key % 3)
    :seven_values => hamt.hash_int(key) % 7
    :constant => 7
    :crowded => if key % 2 == 0 { u32(key % 5) } else { u32(key).pow(4) }
    :clustered => u32(key) * 832_040
  }
}

// Texts get either a good hash or a constant one.
pub fn hash_name(name: Text, is_constant: Bool) -> u32 {
  if is_constant { 7 } else { hamt.hash_text(name) }
}
