// Reads 2 GiB in a real process, compacting after each 512 MiB, and checks that the memory is
// really freed and not just taken off the pool's count. It looks at the peak, since a development
// build reuses freed memory without returning it to the system.
import io
import slices { Handle, Pool }
import ./ids { check_ids, read_and_keep_id }

const rounds = 4
const reads_per_round = 8192
const mebibyte = 1 << 20

// Returns none on a system that has no /proc.
fn peak_resident_bytes() -> Int? {
  status = io.read("/proc/self/status") catch e {
    if e.reason is :missing { return none }
    fail e
  }

  line = status.lines().first_where(line => line.starts_with("VmHWM:")) else panic("no VmHWM")
  (line.words().get(1)?.to_int() else panic("VmHWM is a number of kB")) * 1024
}

fn main() {
  var pool = Pool.new(), ids = List<Handle>()
  for _ in 0..rounds {
    for _ in 0..reads_per_round { ids.push(read_and_keep_id(edit pool, ids.size)) }
    savings = pool.compact(20 * reads_per_round)
    Console.print("{savings}")
    if pool.bytes_held() != 20 * ids.size { panic("only the ids should be held") }
  }

  check_ids(pool, ids)
  if peak_resident_bytes() is some(peak) {
    Console.print("resident memory peaked at {peak / mebibyte} MiB")
    if peak > 640 * mebibyte { panic("one round's memory wasn't reused by the next") }
  } else {
    Console.print("this system doesn't report resident memory, so that wasn't checked")
  }
}
