// An ordered map for small integer keys, built as a van Emde Boas tree.

pub module
