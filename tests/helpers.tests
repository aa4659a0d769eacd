// What several files of tests share.
import slices { Handle, Pool }

// No two bytes are the same if they're close together, or a few whole blocks apart.
pub fn pattern(size: Size) -> List<u8> { List.filled_by(size, at => u8(at % 251)) }

pub fn chunk_sizes(pool: Pool, handle: Handle) -> List<Int> {
  pool.chunks(handle).map(chunk => chunk.size)
}
