# veb
An ordered map for small integer keys, built as a van Emde Boas tree. SPEC.md describes it.
