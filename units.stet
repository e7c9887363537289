// The units that the heap measures memory in. Callers count bytes, and everything inside a zone
// counts granules from the zone's start.

// Every block's offset and size is a multiple of this many bytes.
pub const granule_size = 16

// A footprint is counted in pages of this many bytes.
pub const page_size = 4096
pub const granules_per_page = page_size / granule_size

// A chunk is the run of granules that one word of a bitmap covers.
const chunk_shift = 6
pub const granules_per_chunk = 1 << chunk_shift
pub const chunks_per_page = granules_per_page / granules_per_chunk

// Positions and sizes are stored in 32 bits, which limits a zone to 32 GiB.
pub const max_granules = 1 << 31
pub const max_chunks = max_granules / granules_per_chunk
pub const max_pages = max_granules / granules_per_page

pub type Granules = Int where 0 <= it <= max_granules
pub type Pages = Int where 1 <= it <= max_pages
pub type Chunk = Int where 0 <= it <= max_chunks

pub fn chunk_of(position: Granules) -> Chunk { position >> chunk_shift }

pub inline fn place_in_chunk(position: Granules) -> Granules { position & (granules_per_chunk - 1) }

// A chunk has the granules from its start up to its end, which is the next one's start.
pub spec fn chunk_start(chunk: Int) -> Int { granules_per_chunk * chunk }
pub spec fn chunk_end(chunk: Int) -> Int { chunk_start(chunk) + granules_per_chunk }

// Returns a position's bit in its chunk's word.
pub fn bit_of(position: Granules) -> u64 { u64(1) << place_in_chunk(position) }

// Adds to a count of requests, trials or search steps. This is the one place where serving a
// request could panic, which would take a count of 2^56.
pub inline fn tally(edit count: Size, more: Size = 1) { count += more }

pub proof fn flips_one_bit(word: u64, position: Granules) {
  claim every k in 0..granules_per_chunk {
    has_bit(word ^ bit_of(position), k)
      == (has_bit(word, k) != (k == position % granules_per_chunk))
  }
}
