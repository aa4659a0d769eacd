// Large reads that each have a small id, for the checks of memory and of speed.
import slices { Handle, Pool }

// Adopts a read of 64 KiB, and keeps just the 20 bytes of its id, which start at byte `number`.
pub fn read_and_keep_id(edit pool: Pool, number: Int) -> Handle {
  var buffer = List.filled(65_536, u8(1))
  buffer[number..number + 20].copy_from(id_of(number))
  var id = pool.adopt(take buffer)
  if pool.ceiling() is some(ceiling) and pool.bytes_held() > ceiling {
    panic("the pool is over its ceiling")
  }

  pool.trim(edit id, number, number + 20)
  id
}

// Checks that these are still the ids of the reads from zero on.
pub fn check_ids(pool: Pool, ids: [Handle]) {
  for number, id in ids {
    if not pool.equals_bytes(id, id_of(number)) { panic("an id changed") }
  }
}

fn id_of(number: Int) -> Text { number.zero_pad(20) }
