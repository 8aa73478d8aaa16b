// How many pixels ahead each loop that paints asks for the memory that it's about to write.
//
// A large framebuffer doesn't fit in the cache, and a fetch has to start early enough to be over
// when the loop gets there. So the less a loop does for each pixel, the further ahead it asks. The
// exact distances are only rough choices, and whether they help at all depends on the processor, so
// time any change on more than one.

const pixels_per_cache_line = 16

// A fill only stores.
pub const fill_distance = 16 * pixels_per_cache_line

// A run of ASCII also looks up a line for each cell.
pub const run_distance = 6 * pixels_per_cache_line

// Other glyphs also unpack a stamp for each cell, and are painted two lines at a time.
pub const glyph_distance = 4 * pixels_per_cache_line
