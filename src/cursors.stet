// Where the next letter will go, and how that's shown.

// A block is the whole cell. An underline lies along its bottom edge, and a bar along its
// left.
pub type CursorShape = block | underline | bar

// The column may be the one just past the last.
pub data Cursor { column: Size, row: Size, shape: CursorShape }
