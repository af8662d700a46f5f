# Notes

## Rules that must always hold
1. Every pointer that I'm shown reaches exactly its stated target: read with that width and byte order, the word is the base plus the target's offset.
2. Zeros and repeated filler never count as evidence, as pointers or as targets.
3. A close contest is reported as undecided, and I'm never handed pointers to relocate on a guess.
4. Relocating to another base and back gives me the original bytes.
5. Relocating changes only the listed pointers, and each still reaches the same target.
6. My dump is never overwritten, and nor is any other file.
